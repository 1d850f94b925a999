// An edition is a hash of something that the chief examiner has read. They send it back to act on
// what they read, and are refused if that has changed. A paper's booklet, its mark scheme, its
// pending results and a correction's questions each have one.
//
// Editions outlast an upgrade. So changing how they're hashed, or the JSON of what's hashed, would
// make those that have been handed out stale.
import codec
import json { Json }
import sha256 { Sha256 }
import server/db { Tx }

pub fn of<T: Json>(content: T) -> Text { codec.hex(sha256.sha256(json.encode(content))) }

const items_at_once = 10_000

// For a list whose JSON may be too large to hold at once. It isn't the edition that `of` gives.
pub fn of_long_list<T: Json>(items: [T]) -> Text {
  var hash = Sha256.new()
  for some_items in items.chunks(items_at_once) { hash.add(json.encode(some_items)) }
  codec.hex(hash.digest())
}

// Postgres ends a transaction that's idle for 3 s. Hashing the largest booklet or list of results
// can take longer, and so can writing it in a reply. This lasts for the rest of the transaction.
pub fn allow_time_to_hash(edit tx: Tx) {
  _ = tx.one<Text>("select set_config('idle_in_transaction_session_timeout', '60s', true)")
}
