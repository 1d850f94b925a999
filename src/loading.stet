// Scorers load candidates' answers in batches, and each script is marked as it's loaded.
import error
import json { Json }
import sql { Row }
import server/db { Tx }
import server/http { Created }
import server/row_ids
import server/verbs { Verbs }
import ./access { Bearer, PaperId, Scorer, ScorersTurn, ScriptId }
import ./candidates { Candidate, already_loaded }
import ./letters { Letter }
import ./marking { Mark, Scheme, ShownMark }
import ./papers
import ./shuffle { Choice, Shuffle }
import ./spelling

pub fn add_routes(edit router: http.Router<Bearer>) {
  router.with(http.Options { cpu: 10s }, group => {
    group.change("POST /papers/:id/scripts", load_scripts)
  })
}

// The letter that they picked for each question in turn, or null for a blank.
data Sheet is Json { candidate: Candidate, answers: List<Letter?> }

type Sheets = List<Sheet>
  where 1 <= it.size <= 2_000
      and Set.of(it.map(sheet => spelling.nfc_name(sheet.candidate))).size == it.size,
    "must be for 1 to 2,000 different candidates"

data Batch is Json { scripts: Sheets }
data NewScript is Row { paper_id: PaperId, candidate: Text, nfc_name: Text, picks: List<Choice?> }
data FirstMark is Row { script_id: ScriptId, mark: Mark }
data Stored is Row { id: ScriptId, candidate: Text }
data Loaded is Json { id: ScriptId, candidate: Text, mark: ShownMark }
data LoadedBatch is Json { scripts: List<Loaded> }

// The grade is from the script's own paper.
Loaded is row_ids.Searchable { skip mark }

// One bad script refuses the whole batch.
fn load_scripts(turn: ScorersTurn, edit tx: Tx, id: PaperId, batch: Batch) -> Created<LoadedBatch> {
  scorer = turn.scorer
  paper = papers.find_open(scorer.reader(), edit tx, id)
  items = scorer.items_to_mark(edit tx, id)
  orders = items.map(item => item.choice_order)
  var scripts = List<NewScript>()
  for at, sheet in batch.scripts {
    picks = read_sheet(orders, sheet, at)
    nfc_name = spelling.nfc_name(sheet.candidate)
    scripts.push(NewScript { paper_id: id, candidate: sheet.candidate, nfc_name, picks })
  }

  // Looking first would miss a load that's still under way, but the insert waits for one.
  // candidates.stet explains why a name that's in use conflicts.
  _ = tx.insert_all(
    scorer.scripts(),
    scripts,
    on_conflict: "(paper_id, nfc_name, spelling_number) do nothing",
  )
  ids = added_ids(scorer, edit tx, id, scripts)
  if batch.scripts.find_where(sheet => not ids.has(sheet.candidate)) is some(at) {
    fail already_loaded("scripts[{at}].candidate")
  }

  scheme = Scheme { keys: items.map(item => item.counted_key), boundaries: paper.boundaries.value }
  marks = scripts.map(script => FirstMark {
    script_id: ids.get(script.candidate) else panic("the script was just added"),
    mark: scheme.mark(script.picks),
  })

  _ = tx.insert_all(scorer.marks(), marks)
  loaded = List.filled_by(marks.size, at => Loaded {
    id: marks[at].script_id,
    candidate: scripts[at].candidate,
    mark: marks[at].mark.shown(),
  })

  Created(LoadedBatch { scripts: loaded })
}

fn read_sheet(orders: [Shuffle], sheet: Sheet, at: Int) -> List<Choice?> {
  if sheet.answers.size != orders.size {
    refusal = error.bad_request("There has to be a letter or a null for each question.")
    fail error.with_field(refusal, "scripts[{at}].answers")
  }

  letters.picks(orders, sheet.answers) catch letters.NotPrinted(e) {
    refusal = error.bad_request("That question has no choice with that letter.")
    fail error.with_field(refusal, "scripts[{at}].answers[{e.at}]")
  }
}

// A script is saved with its first marks, so only those that this load has added have none.
fn added_ids(
  scorer: Scorer,
  edit tx: Tx,
  paper: PaperId,
  sent: [NewScript],
) -> Map<Text, ScriptId> {
  names = sent.map(script => copy script.nfc_name)
  stored = tx.all<Stored>("""
    select id, candidate from {scorer.scripts()}
    where paper_id = {paper} and nfc_name = any({names})
      and (select max(mark.version) from {scorer.marks()} where mark.script_id = script.id) is null
    """)
  Map.of(stored, script => (script.candidate, script.id))
}
