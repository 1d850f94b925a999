// Writes take turns, so what a handler has read is still true when it commits. A turn is a lock in
// the database, so it holds across all copies of the server, and ends with its transaction.
//
// Serializable transactions would need no lock, but a long rescoring would then conflict with the
// scorers' loads on every try.
import server/db { Tx }

// The first two are the bank's turn. Loads only add scripts, so several can run at once. Accounts
// have a lock of their own, so that a token can be ended during a correction.
pub type Turn = alone | with_other_loads | for_accounts

// Two triggers in database.stet take the bank's lock too.
pub fn wait_for(edit tx: Tx, turn: Turn) {
  _ = match turn {
    :alone =>
      tx.one<Int>("select 1 from pg_advisory_xact_lock(hashtext(current_schema() || ' bank'))")
    :with_other_loads => tx.one<Int>(
      "select 1 from pg_advisory_xact_lock_shared(hashtext(current_schema() || ' bank'))"
    )
    :for_accounts =>
      tx.one<Int>("select 1 from pg_advisory_xact_lock(hashtext(current_schema() || ' accounts'))")
  }
}
