// Past corrections, each with its impact report as it was at the time.
import error
import format
import sql { Row }
import server/db { Page, Tx }
import server/http
import server/owned
import server/verbs { Verbs }
import ./access { Bearer, Chief, CorrectionId, PaperId, QuestionId, ScriptId }
import ./corrections { Correction, Report }
import ./impact { Summary, Touched }
import ./marking { Mark }
import ./renaming
import ./rescoring { GradeMove }

pub fn add_routes(edit router: http.Router<Bearer>) {
  router.read("GET /corrections", list_corrections)
  router.with(corrections.large_job, group => group.query("GET /corrections/:id", show_report))
}

data Filter is http.Query { question_id: QuestionId? = none }

fn list_corrections(chief: Chief, filter: Filter, paging: owned.Wanted<100>) -> Page<Correction> {
  var rows = chief.corrections()
  if filter.question_id is some(id) { rows = rows.where("question_id = {id}") }
  db.page<Correction>(rows, "id", paging.page())
}

fn show_report(chief: Chief, edit tx: Tx, id: CorrectionId) -> Report {
  correction = error.found(tx.find<Correction>(chief.corrections(), id))
  summaries = tx.all<Summary>("""
    select paper_id, title, effect, numbers, candidates, held from {chief.touched_papers()}
    where correction_id = {id} order by paper_id
    """)

  // Postgres would compile each paper's statement afresh, which can take longer than running it.
  _ = tx.one<Text>("select set_config('jit', 'off', true)")
  former_names = renaming.names_at(chief, edit tx, :correction(id))
  var papers = List<Touched>()
  for summary in summaries {
    papers.push(Touched {
      summary: format.Flat(summary),
      grade_moves: grade_moves(chief, edit tx, id, summary.paper_id, former_names),
    })
  }

  Report { correction, papers }
}

data MoveRow is Row { script_id: ScriptId, candidate: Text, before: EarlierMark, after: Mark }

// Marks are never changed, so the scripts' histories say whose grade a correction moved.
//
// The limits make Postgres look up each script's marks. With a join it would start from all of a
// new correction's marks for every paper, since its statistics say that there are none.
fn grade_moves(
  chief: Chief,
  edit tx: Tx,
  id: CorrectionId,
  paper_id: PaperId,
  former_names: Map<ScriptId, Text>,
) -> List<GradeMove> {
  scorer = chief.scorer()
  rows = tx.all<MoveRow>("""
    select script.id as script_id, script.candidate, given.*, earlier.*
    from {scorer.scripts()}
    cross join lateral (
      select mark.version, mark.marks, mark.out_of, mark.grade, mark.is_held, mark.earned_grade
      from {scorer.marks()} where mark.script_id = script.id and mark.correction_id = {id}
      order by mark.version desc limit 1) given
    cross join lateral (
      select mark.marks, mark.out_of, mark.grade, mark.is_held, mark.earned_grade
      from {scorer.marks()} where mark.script_id = script.id and mark.version = given.version - 1
      limit 1) earlier ("Marks", "OutOf", "Grade", "IsHeld", "EarnedGrade")
    where script.paper_id = {paper_id} and given.grade is distinct from earlier."Grade"
    order by script.id
    """)

  rows.map(row => GradeMove {
    script_id: row.script_id,
    candidate: former_names.get(row.script_id) else row.candidate,
    before: row.before.mark().shown(),
    after: row.after.shown(),
  })
}

// A row's fields are read by name, so it can't hold a Mark twice. This is the same one, with its
// columns spelt another way. Reading it as JSON instead made a large report a fifth slower.
data EarlierMark { marks: Size, out_of: Size, grade: Text?, is_held: Bool, earned_grade: Text? }
EarlierMark is Row { casing = :pascal }

fn EarlierMark.mark(self) -> Mark {
  EarlierMark { marks, out_of, grade, is_held, earned_grade } = self
  Mark { marks, out_of, grade, is_held, earned_grade }
}
