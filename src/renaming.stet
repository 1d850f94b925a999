// The chief examiner mends the name on a script.
import error
import json { Json }
import sql { Row }
import unicode
import server/db { Tx }
import server/http
import server/verbs { Verbs }
import ./access { Bearer, ChiefsTurn, PaperId, ScriptId }
import ./candidates { Candidate, already_loaded }
import ./scripts { ScriptView, show_script }

pub fn add_routes(edit router: http.Router<Bearer>) {
  router.change("PUT /scripts/:id/candidate", rename_script)
}

data NewName is Json { candidate: Candidate }
data Named is Row { paper_id: PaperId, candidate: Text, nfc_name: Text }

// The turn keeps loads out, so a name that's free stays free. The database notes the old name, for
// past reports and publications.
fn rename_script(turn: ChiefsTurn, edit tx: Tx, id: ScriptId, new: NewName) -> ScriptView {
  scorer = turn.chief.scorer()
  was = error.found(
    tx.one<Named>("select paper_id, candidate, nfc_name from {scorer.scripts()} where id = {id}")
  )
  if new.candidate == was.candidate { return show_script(scorer, edit tx, id) }

  nfc_name = unicode.nfc(new.candidate)
  namesake = tx.one<ScriptId>("""
    select id from {scorer.scripts()}
    where paper_id = {was.paper_id} and nfc_name = {nfc_name} and id <> {id} limit 1
    """)
  if namesake is not none { fail error.with_field(already_loaded(), "candidate") }

  tx.must_change("""
    update {scorer.scripts()} set candidate = {new.candidate}, nfc_name = {nfc_name}, spelling_number = 1
    where id = {id}
    """)

  // The old name may have other scripts, from before names were compared in NFC. A load only
  // clashes with number 1, so one of them has to be that.
  tx.execute("""
    update {scorer.scripts()} set spelling_number = 1
    where spelling_number > 1 and id = (
      select script.id from {scorer.scripts()}
      where script.paper_id = {was.paper_id} and script.nfc_name = {was.nfc_name}
      order by script.spelling_number limit 1)
    """)

  show_script(scorer, edit tx, id)
}
