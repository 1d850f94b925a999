// The chief examiner mends the name on a script. Past reports and publications keep the old one.
import error
import json { Json }
import sql { Row }
import server/db { Tx }
import server/http
import server/verbs { Verbs }
import ./access {
  Bearer, Chief, ChiefsTurn, CorrectionId, PaperId, PublicationId, Scorer, ScriptId,
}
import ./candidates { Candidate, already_loaded }
import ./scripts { ScriptView, show_script }
import ./spelling

pub fn add_routes(edit router: http.Router<Bearer>) {
  router.change("PUT /scripts/:id/candidate", rename_script)
}

data NewName is Json { candidate: Candidate }
data Named is Row { paper_id: PaperId, candidate: Text, nfc_name: Text }

// The turn keeps loads out, so a name that's free stays free. The database notes the old name, for
// past reports and publications.
fn rename_script(turn: ChiefsTurn, edit tx: Tx, id: ScriptId, new: NewName) -> ScriptView {
  scorer = turn.chief.scorer()
  was = error.found(
    tx.one<Named>("select paper_id, candidate, nfc_name from {scorer.scripts()} where id = {id}")
  )
  if new.candidate == was.candidate { return show_script(scorer, edit tx, id) }

  namesakes = candidates.scripts_of(scorer, was.paper_id, new.candidate)
  if tx.one<ScriptId>("select id from {namesakes} where id <> {id} limit 1") is not none {
    fail already_loaded("candidate")
  }

  tx.must_change("""
    update {scorer.scripts()}
    set candidate = {new.candidate}, nfc_name = {spelling.nfc_name(new.candidate)}, spelling_number = 1
    where id = {id}
    """)
  keep_a_first_script(scorer, edit tx, was)
  show_script(scorer, edit tx, id)
}

// If a name that was given up has other scripts, one of them has to be number 1 (candidates.stet).
fn keep_a_first_script(scorer: Scorer, edit tx: Tx, given_up: Named) {
  tx.execute("""
    update {scorer.scripts()} set spelling_number = 1
    where spelling_number > 1 and id = (
      select script.id from {scorer.scripts()}
      where script.paper_id = {given_up.paper_id} and script.nfc_name = {given_up.nfc_name}
      order by script.spelling_number limit 1)
    """)
}

// ## Former names

pub type Occasion = correction(CorrectionId) | publication(PublicationId)
data FormerName is Row { script_id: ScriptId, candidate: Text }

// The name that each script had then, if it has been renamed since. Few are, so this is much faster
// than asking for each row of a long list.
pub fn names_at(chief: Chief, edit tx: Tx, occasion: Occasion) -> Map<ScriptId, Text> {
  given_up_since = chief.former_names().where(match occasion {
    :correction(id) => "last_correction_id >= {id}"
    :publication(id) => "last_publication_id >= {id}"
  })

  names = tx.all<FormerName>("""
    select distinct on (script_id) script_id, candidate from {given_up_since} order by script_id, id
    """)
  Map.of(names, name => (name.script_id, name.candidate))
}
