// The chief examiner's corrections.
import error
import format
import json { Json }
import sql { Row }
import server/db { Tx }
import server/http { Created }
import server/row
import server/row_ids
import server/verbs { Verbs }
import ./access { Chief, CorrectionId, QuestionId }
import ./changes { Change }
import ./impact { Plan, Summary, Touched }
import ./papers
import ./questions
import ./rescoring { NextMark }
import ./shuffle { Choice }

// One correction may rescore a whole country's scripts.
pub const large_job = http.Options { time_limit: 10m, cpu: 60s, memory: 1 << 30 }

pub fn add_routes(edit router: http.Router<Text>) {
  router.with(large_job, group => {
    group.write("POST /corrections/preview", preview)
    group.change("POST /corrections", correct)
  })
}

type Reason = Text where it.size <= 2_000 and not it.is_blank(), "must have 1 to 2,000 bytes"

data Proposal is Json { question_id: QuestionId, reason: Reason, change: format.Flat<Change> }

// Returns the change, unless it can't be made to the question as that now stands.
fn vet(chief: Chief, edit tx: Tx, proposal: Proposal) -> Change {
  question = questions.find_in_use(chief.author(), edit tx, proposal.question_id, "question_id")
  if proposal.change.value is :rekey(new) {
    if new.key > question.choices.size { fail questions.no_such_key() }
    if new.key == question.key {
      fail error.conflict("That's the key already.", code: "same_key")
    }
  }

  proposal.change.value
}

data Preview is Json { papers: List<Touched> }

fn preview(chief: Chief, proposal: Proposal) -> Preview {
  db.snapshot(tx => {
    change = vet(chief, edit tx, proposal)
    Preview { papers: impact.plan(chief, edit tx, proposal.question_id, change).report }
  })
}

// `made_by` is an account's id.
pub data Correction is Json, Row {
  id: CorrectionId,
  question_id: QuestionId,
  change: json.AsText<Change>,
  previous_key: Choice,
  reason: Text,
  made_by: Int,
  made_at: Moment,
}

pub data Report is Json { correction: Correction, papers: List<Touched> }

// Papers and scripts are never deleted, so a repeat can't show any that have gone.
pub Report is row_ids.Searchable { skip papers }

// It's one transaction, so nobody sees a new key beside old marks.
fn correct(chief: Chief, edit tx: Tx, proposal: Proposal) -> Created<Report> {
  change = vet(chief, edit tx, proposal)
  id = proposal.question_id
  plan = impact.plan(chief, edit tx, id, change)
  correction = row.required(tx.execute_one<Correction>("""
    insert into {chief.corrections()} (question_id, change, previous_key, reason, made_by)
    values (
      {id}, {json.AsText(change)},
      (select question.key from {chief.author().questions()} where question.id = {id}),
      {proposal.reason}, {chief.account_id})
    returning *
    """))

  save(chief, edit tx, correction.id, plan)
  Created(Report { correction, papers: plan.report })
}

data CorrectedMark is Row { correction_id: CorrectionId, next: NextMark }
data TouchedPaper is Row { correction_id: CorrectionId, summary: Summary }

fn save(chief: Chief, edit tx: Tx, correction_id: CorrectionId, plan: Plan) {
  author = chief.author()

  // Once a question is locked, an author's edit can't undo the correction.
  for standing in plan.standings {
    tx.must_change("""
      update {author.questions()}
      set key = {standing.key}, is_withdrawn = {standing.is_withdrawn}, is_locked = true
      where id = {standing.id}
      """)
  }

  for paper_id, slots in plan.layouts { papers.save_slots(author, edit tx, paper_id, slots) }

  for some_marks in plan.marks.chunks(10_000) {
    rows = some_marks.map(next => CorrectedMark { correction_id, next })
    _ = tx.insert_all(chief.scorer().marks(), rows)
  }

  touched = plan.report.map(paper => TouchedPaper { correction_id, summary: paper.summary.value })
  _ = tx.insert_all(chief.touched_papers(), touched)
}
