// A script is one candidate's answers to one paper. Scorers load them, and read their marks. The
// chief examiner can mend the name on one.
import error
import json { Json }
import sql { Row }
import unicode
import server/db { Page, Tx }
import server/http { Created }
import server/owned
import server/row
import server/row_ids
import server/verbs { Verbs }
import ./access { Bearer, ChiefsTurn, CorrectionId, PaperId, Scorer, ScorersTurn, ScriptId }
import ./letters { Letter }
import ./marking { Mark, Scheme, ShownMark }
import ./papers
import ./rescoring { Marked }
import ./shuffle { Choice, Shuffle }
import ./spelling { is_padding }

pub fn add_routes(edit router: http.Router<Bearer>) {
  router.with(http.Options { cpu: 10s }, group => {
    group.change("POST /papers/:id/scripts", load_scripts)
  })

  router.query("GET /papers/:id/scripts", list_results)
  router.query("GET /scripts/:id", show_script)
  router.change("PUT /scripts/:id/candidate", rename_script)
}

// ## Loading

// Stray padding would let the same candidate be loaded twice. Names that are equal in NFC are one
// candidate, so a script is kept under that form, beside its name as it was loaded.
type Candidate = Text
  where 1 <= it.size <= 200 and it == unicode.trim_where(it, is_padding),
    "must have 1 to 200 bytes, and no space, U+200B or U+FEFF around them"

// The letter that they picked for each question in turn, or null for a blank.
data Sheet is Json { candidate: Candidate, answers: List<Letter?> }

type Sheets = List<Sheet>
  where 1 <= it.size <= 2_000
      and Set.of(it.map(sheet => unicode.nfc(sheet.candidate))).size == it.size,
    "must be for 1 to 2,000 different candidates"

data Batch is Json { scripts: Sheets }
data NewScript is Row { paper_id: PaperId, candidate: Text, nfc_name: Text, picks: List<Choice?> }
data FirstMark is Row { script_id: ScriptId, mark: Mark }
data Stored is Row { id: ScriptId, candidate: Text }
data Loaded is Json { id: ScriptId, candidate: Text, mark: ShownMark }
data LoadedBatch is Json { scripts: List<Loaded> }

// The grade is from the script's own paper.
Loaded is row_ids.Searchable { skip mark }

// One bad script refuses the whole batch.
fn load_scripts(turn: ScorersTurn, edit tx: Tx, id: PaperId, batch: Batch) -> Created<LoadedBatch> {
  scorer = turn.scorer
  paper = papers.find_open(scorer.reader(), edit tx, id)
  items = scorer.keyed_items(edit tx, id)
  orders = items.map(item => item.choice_order)
  var scripts = List<NewScript>()
  for at, sheet in batch.scripts {
    picks = read_sheet(orders, sheet, at)
    nfc_name = unicode.nfc(sheet.candidate)
    scripts.push(NewScript { paper_id: id, candidate: sheet.candidate, nfc_name, picks })
  }

  // Looking first would miss a load that's still under way, but the insert waits for one.
  _ = tx.insert_all(
    scorer.scripts(),
    scripts,
    on_conflict: "(paper_id, nfc_name, spelling_number) do nothing",
  )
  ids = added_ids(scorer, edit tx, id, scripts)
  if batch.scripts.find_where(sheet => not ids.has(sheet.candidate)) is some(at) {
    fail error.with_field(already_loaded(), "scripts[{at}].candidate")
  }

  scheme = Scheme { keys: items.map(item => item.key), boundaries: paper.boundaries.value }
  marks = scripts.map(script => FirstMark {
    script_id: ids.get(script.candidate) else panic("the script was just added"),
    mark: scheme.mark(script.picks),
  })

  _ = tx.insert_all(scorer.marks(), marks)
  loaded = List.filled_by(marks.size, at => Loaded {
    id: marks[at].script_id,
    candidate: scripts[at].candidate,
    mark: marks[at].mark.shown(),
  })

  Created(LoadedBatch { scripts: loaded })
}

fn already_loaded() -> error.Error {
  error.conflict("That candidate's answers are already loaded.", code: "already_loaded")
}

fn read_sheet(orders: [Shuffle], sheet: Sheet, at: Int) -> List<Choice?> {
  if sheet.answers.size != orders.size {
    refusal = error.bad_request("There has to be a letter or a null for each question.")
    fail error.with_field(refusal, "scripts[{at}].answers")
  }

  letters.picks(orders, sheet.answers) catch letters.NotPrinted(e) {
    refusal = error.bad_request("That question has no choice with that letter.")
    fail error.with_field(refusal, "scripts[{at}].answers[{e.at}]")
  }
}

// A script is saved with its first marks, so only those that this load has added have none.
fn added_ids(
  scorer: Scorer,
  edit tx: Tx,
  paper: PaperId,
  sent: [NewScript],
) -> Map<Text, ScriptId> {
  names = sent.map(script => copy script.nfc_name)
  stored = tx.all<Stored>("""
    select id, candidate from {scorer.scripts()}
    where paper_id = {paper} and nfc_name = any({names})
      and (select max(mark.version) from {scorer.marks()} where mark.script_id = script.id) is null
    """)
  Map.of(stored, script => (script.candidate, script.id))
}

// ## Reading

// A row has a Mark, and a reply a ShownMark.
data Result<M> { id: ScriptId, candidate: Text, version: Int, mark: M, published_grade: Text? }
Result<M: Row> is Row
Result<M: Json> is Json { writes_null = true }

data Filter is http.Query { candidate: Text? = none }

fn list_results(
  scorer: Scorer,
  edit tx: Tx,
  id: PaperId,
  filter: Filter,
  paging: owned.Wanted<1000>,
) -> Page<Result<ShownMark>> {
  _ = papers.find(scorer.reader(), edit tx, id)
  var rows = scorer.marked_scripts(id)
  if filter.candidate is some(name) {
    rows = rows.where("""
      id in (select script.id from {scorer.scripts()}
        where script.paper_id = {id} and script.nfc_name = {unicode.nfc(name)})
      """)
  }

  page = tx.page<Result<Mark>>(rows, "id", paging.page())
  items = page.items.map(each => Result {
    id: each.id,
    candidate: each.candidate,
    version: each.version,
    mark: each.mark.shown(),
    published_grade: each.published_grade,
  })

  Page { items, next: page.next }
}

data Script is Row { id: ScriptId, paper_id: PaperId, candidate: Text, picks: List<Choice?> }
data Picked is Json { letter: Letter, choice: Choice, text: Text }
data Answer { number: Int, is_withdrawn: Bool, picked: Picked? }
Answer is Json { writes_null = true }

// The first marks come from no correction.
data Marking<M> { version: Int, mark: M, correction_id: CorrectionId?, marked_at: Moment }
Marking<M: Row> is Row
Marking<M: Json> is Json

// The history has the oldest marks first, and the current ones last.
data ScriptView {
  id: ScriptId,
  paper_id: PaperId,
  candidate: Text,
  answers: List<Answer>,
  history: List<Marking<ShownMark>>,
  published_grade: Text?,
}

ScriptView is Json { writes_null = true }

// Their words are from the script's own paper, which is never deleted.
ScriptView is row_ids.Searchable {
  skip answers
  skip history
}

fn show_script(scorer: Scorer, edit tx: Tx, id: ScriptId) -> ScriptView {
  script = error.found(tx.find<Script>(scorer.scripts(), id))
  var answers = List<Answer>()
  for at, question in scorer.reader().set_questions(edit tx, script.paper_id) {
    picked = script.picks[at].map(choice => Picked {
      letter: letters.letter_of(question.choice_order, choice),
      choice,
      text: question.choices[choice - 1],
    })

    answers.push(Answer { number: question.number, is_withdrawn: question.is_withdrawn, picked })
  }

  markings =
    tx.all<Marking<Mark>>("select * from {scorer.marks()} where script_id = {id} order by version")
  history = markings.map(each => Marking {
    version: each.version,
    mark: each.mark.shown(),
    correction_id: each.correction_id,
    marked_at: each.marked_at,
  })

  marked = row.required(tx.find<Marked>(scorer.marked_scripts(script.paper_id), id))
  ScriptView {
    id,
    paper_id: script.paper_id,
    candidate: script.candidate,
    answers,
    history,
    published_grade: marked.published_grade,
  }
}

// ## Renaming

data NewName is Json { candidate: Candidate }
data Named is Row { paper_id: PaperId, candidate: Text, nfc_name: Text }

// The turn keeps loads out, so a name that's free stays free. The database notes the old name, for
// past reports and publications.
fn rename_script(turn: ChiefsTurn, edit tx: Tx, id: ScriptId, new: NewName) -> ScriptView {
  scorer = turn.chief.scorer()
  scripts = scorer.scripts()
  was = error.found(
    tx.one<Named>("select paper_id, candidate, nfc_name from {scripts} where id = {id}")
  )
  if new.candidate == was.candidate { return show_script(scorer, edit tx, id) }

  nfc_name = unicode.nfc(new.candidate)
  namesake = tx.one<ScriptId>("""
    select id from {scripts}
    where paper_id = {was.paper_id} and nfc_name = {nfc_name} and id <> {id} limit 1
    """)
  if namesake is not none { fail error.with_field(already_loaded(), "candidate") }

  tx.must_change("""
    update {scripts} set candidate = {new.candidate}, nfc_name = {nfc_name}, spelling_number = 1
    where id = {id}
    """)

  // The old name may have other scripts, from before names were compared in NFC. A load only
  // clashes with number 1, so one of them has to be that.
  tx.execute("""
    update {scripts} set spelling_number = 1
    where spelling_number > 1 and id = (
      select script.id from {scripts}
      where script.paper_id = {was.paper_id} and script.nfc_name = {was.nfc_name}
      order by script.spelling_number limit 1)
    """)

  show_script(scorer, edit tx, id)
}
