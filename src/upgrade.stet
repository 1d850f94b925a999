// The part of an upgrade that a migration can't do. It runs at startup, before anything is served.
import sql { Row }
import server/db { Tx }
import ./access { PaperId, ScriptId }
import ./spelling

data OldScript is Row { id: ScriptId, paper_id: PaperId, candidate: Text }

// Gives each script from an older build its `nfc_name` and `spelling_number` (candidates.stet).
// Postgres's own NFC may be from an older Unicode, and so wouldn't always match a load's.
pub fn add_nfc_names() {
  while db.transaction(tx => name_some(edit tx)) {}
}

// Returns false once none are left. The rows' locks make two starting servers take turns.
fn name_some(edit tx: Tx) -> Bool {
  scripts = access.scripts_to_upgrade()
  unnamed = tx.all<OldScript>("""
    select id, paper_id, candidate from {scripts} where nfc_name is null
    order by id limit 500 for update
    """)

  for each in unnamed {
    name = spelling.nfc_name(each.candidate)
    tx.must_change("""
      update {scripts} set nfc_name = {name}, spelling_number = (
        select count(*) + 1 from {scripts}
        where script.paper_id = {each.paper_id} and script.nfc_name = {name})
      where id = {each.id}
      """)
  }

  not unnamed.is_empty()
}
