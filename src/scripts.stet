// A script is one candidate's answers to one paper. Scorers read them here, with their marks.
import error
import json { Json }
import sql { Row }
import server/db { Page, Tx }
import server/http
import server/owned
import server/row_ids
import server/verbs { Verbs }
import ./access { Bearer, CorrectionId, PaperId, Scorer, ScriptId }
import ./candidates
import ./letters { Letter }
import ./marked_scripts { MarkedOnPaper }
import ./marking { Mark, ShownMark }
import ./papers
import ./printing
import ./shuffle { Choice }

pub fn add_routes(edit router: http.Router<Bearer>) {
  router.query("GET /papers/:id/scripts", list_scripts)
  router.query("GET /scripts/:id", show_script)
}

// A row has a Mark, and a reply a ShownMark.
data ListedScript<M> {
  id: ScriptId,
  candidate: Text,
  version: Int,
  mark: M,
  published_grade: Text?,
}

ListedScript<M: Row> is Row
ListedScript<M: Json> is Json { writes_null = true }

data Filter is http.Query { candidate: Text? = none }

fn list_scripts(
  scorer: Scorer,
  edit tx: Tx,
  id: PaperId,
  filter: Filter,
  paging: owned.Wanted<1000>,
) -> Page<ListedScript<ShownMark>> {
  _ = papers.find(scorer.reader(), edit tx, id)
  var rows = marked_scripts.on_paper(scorer, id)
  if filter.candidate is some(name) {
    rows = rows.where("id in (select script.id from {candidates.scripts_of(scorer, id, name)})")
  }

  page = tx.page<ListedScript<Mark>>(rows, "id", paging.page())
  items = page.items.map(each => ListedScript {
    id: each.id,
    candidate: each.candidate,
    version: each.version,
    mark: each.mark.shown(),
    published_grade: each.published_grade,
  })

  Page { items, next: page.next }
}

data Picked is Json { letter: Letter, choice: Choice, text: Text }
data Answer { number: Int, is_withdrawn: Bool, picked: Picked? }
Answer is Json { writes_null = true }

// The first marks come from no correction.
data HistoryEntry<M> { version: Int, mark: M, correction_id: CorrectionId?, marked_at: Moment }
HistoryEntry<M: Row> is Row
HistoryEntry<M: Json> is Json

// The history has the oldest marks first, and the current ones last.
pub data ScriptView {
  id: ScriptId,
  paper_id: PaperId,
  candidate: Text,
  answers: List<Answer>,
  history: List<HistoryEntry<ShownMark>>,
  published_grade: Text?,
}

pub ScriptView is Json { writes_null = true }

// Their words are from the script's own paper, which is never deleted.
pub ScriptView is row_ids.Searchable {
  skip answers
  skip history
}

pub fn show_script(scorer: Scorer, edit tx: Tx, id: ScriptId) -> ScriptView {
  MarkedOnPaper { paper_id, marked } = error.found(marked_scripts.find(scorer, edit tx, id))
  var answers = List<Answer>()
  for at, question in printing.set_questions(scorer.reader(), edit tx, paper_id) {
    picked = marked.picks[at].map(choice => Picked {
      letter: letters.letter_of(question.choice_order, choice),
      choice,
      text: question.choices[choice - 1],
    })

    answers.push(Answer { number: question.number, is_withdrawn: question.is_withdrawn, picked })
  }

  entries = tx.all<HistoryEntry<Mark>>(
    "select * from {scorer.marks()} where script_id = {id} order by version"
  )
  history = entries.map(each => HistoryEntry {
    version: each.version,
    mark: each.mark.shown(),
    correction_id: each.correction_id,
    marked_at: each.marked_at,
  })

  ScriptView {
    id,
    paper_id,
    candidate: marked.candidate,
    answers,
    history,
    published_grade: marked.published_grade,
  }
}
