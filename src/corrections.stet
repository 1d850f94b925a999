// The chief examiner's corrections.
import error
import format
import json { Json }
import sql { Row }
import server/db { Tx }
import server/http { Created, Staff }
import server/row
import server/row_ids
import server/verbs { Verbs }
import ./access { Author, Bearer, Chief, ChiefsTurn, CorrectionId, QuestionId }
import ./changes { Change, Merge, NewKey, Standing }
import ./editions
import ./impact { Plan, Summary, Touched }
import ./pairing { Keyed, Mismatch, Wording }
import ./papers
import ./questions { Question }
import ./rescoring { NextMark }
import ./shuffle { Choice }

// One correction may rescore a whole country's scripts.
pub const large_job = http.Options { time_limit: 10m, cpu: 60s, memory: 2 << 30 }

pub fn add_routes(edit router: http.Router<Bearer>) {
  router.with(large_job, group => {
    group.write("POST /corrections/preview", preview)
    group.change("POST /corrections", correct)
  })
}

// A preview is a POST for the sake of its body. It only reads a snapshot, so it takes no turn.
pub const unqueued_paths: List<Text> = ["/corrections/preview"]

type Reason = Text where it.size <= 2_000 and not it.is_blank(), "must have 1 to 2,000 bytes"

data AskedMerge { into: QuestionId, pairing: List<Int>? = none }
type Asked = rekey(NewKey) | withdraw | merge(AskedMerge)
Asked is Json { tag = :member("kind") }

data Proposal is Json {
  question_id: QuestionId,
  reason: Reason,
  asked: format.Flat<Asked>,
  questions_edition: Text? = none,
}

// Returns the change, unless it can't be made to the question as that now stands.
fn vet(chief: Chief, edit tx: Tx, proposal: Proposal) -> Change {
  question = questions.find_in_use(chief.author(), edit tx, proposal.question_id, "question_id")
  match proposal.asked.value {
    :rekey(new) => {
      if new.key > question.choices.size { fail questions.no_such_key() }
      if new.key == question.key {
        fail error.conflict("That's the key already.", code: "same_key")
      }

      :rekey(new)
    }
    :withdraw => :withdraw
    :merge(asked) => {
      if asked.into == question.id {
        fail error.with_field(error.bad_request("A question can't be merged into itself."), "into")
      }

      survivor = questions.find_in_use(chief.author(), edit tx, asked.into, "into")
      (from, to) = (keyed(chief, edit tx, question), keyed(chief, edit tx, survivor))
      partners = pairing.pair_up(from, to, asked.pairing) catch mismatch {
        fail merge_refusal(mismatch)
      }

      :merge(Merge { into: survivor.id, pairing: partners })
    }
  }
}

fn keyed(chief: Chief, edit tx: Tx, question: Question) -> Keyed {
  inherited = tx.all<Wording>("""
    select distinct unnest(choices) as words, unnest(pairing) as choice
    from {chief.author().questions()} where merged_into = {question.id}
    """)
  Keyed { choices: question.choices, key: question.key, inherited }
}

fn merge_refusal(mismatch: Mismatch) -> error.Error {
  match mismatch {
    :different_counts => error.conflict("They have different numbers of choices.", code: "unpaired")
    :not_one_to_one => error.conflict("Their choices don't pair up one to one.", code: "unpaired")
    :same_words_apart =>
      error.conflict("Choices with the same words have to be paired.", code: "unpaired")
    :keys_disagree => error.conflict("Their keys don't agree.", code: "keys_disagree")
  }
}

// The title and the text are its passage's.
data Content is Json, Row {
  stem: Text,
  choices: List<Text>,
  key: Choice,
  title: Text?,
  text: Text?,
}

// It changes whenever the question reads differently, or the survivor does in a merge.
fn questions_edition(author: Author, edit tx: Tx, id: QuestionId, change: Change) -> Text {
  ids: List<QuestionId> = if change is :merge(merge) { [id, merge.into] } else { [id] }
  contents = tx.all<Content>("""
    select question.stem, question.choices, question.key, passage.title, passage.text
    from {author.questions()} left join {author.passages()} on passage.id = question.passage_id
    where question.id = any({ids}) order by array_position({ids}::bigint[], question.id)
    """)
  editions.of(contents)
}

// A pairing is only numbers, so it means nothing apart from the choices that were previewed.
fn check_edition(author: Author, edit tx: Tx, proposal: Proposal, change: Change) {
  if proposal.questions_edition is some(confirmed) {
    if confirmed != questions_edition(author, edit tx, proposal.question_id, change) {
      fail error.conflict("A question has changed since that edition.", code: "stale_questions")
    }
  } else if proposal.asked.value is :merge(asked) and asked.pairing is not none {
    refusal = error.bad_request("A merge that gives a pairing needs its preview's edition.")
    fail error.with_field(refusal, "questions_edition")
  }
}

data Preview is Json { questions_edition: Text, papers: List<Touched> }

// The library counts a POST as a write, which can't take a `Chief`, and a `ChiefsTurn` would wait.
fn preview(staff: Staff<Bearer>, proposal: Proposal) -> Preview {
  chief = access.as_chief(staff)
  db.snapshot(tx => {
    change = vet(chief, edit tx, proposal)
    Preview {
      questions_edition: questions_edition(chief.author(), edit tx, proposal.question_id, change),
      papers: impact.plan(chief, edit tx, proposal.question_id, change).report,
    }
  })
}

// `made_by` is an account's id.
pub data Correction is Json, Row {
  id: CorrectionId,
  question_id: QuestionId,
  change: json.AsText<Change>,
  previous_key: Choice,
  reason: Text,
  made_by: Int,
  made_at: Moment,
}

pub data Report is Json { correction: Correction, papers: List<Touched> }

// Papers and scripts are never deleted, so a repeat can't show any that have gone.
pub Report is row_ids.Searchable { skip papers }

// It's one transaction, so nobody sees a new key beside old marks.
fn correct(turn: ChiefsTurn, edit tx: Tx, proposal: Proposal) -> Created<Report> {
  chief = turn.chief
  change = vet(chief, edit tx, proposal)
  check_edition(chief.author(), edit tx, proposal, change)
  id = proposal.question_id
  plan = impact.plan(chief, edit tx, id, change)
  correction = row.required(tx.execute_one<Correction>("""
    insert into {chief.corrections()} (question_id, change, previous_key, reason, made_by)
    values (
      {id}, {json.AsText(change)},
      (select question.key from {chief.author().questions()} where question.id = {id}),
      {proposal.reason}, {chief.account_id})
    returning *
    """))

  save(chief, edit tx, correction.id, plan)

  // The survivor's key marks the duplicate's candidates too, so neither it nor its passage may come
  // to say something else.
  if change is :merge(merge) {
    questions.lock_with_passages(chief.author(), edit tx, [merge.into])
  }

  Created(Report { correction, papers: plan.report })
}

data CorrectedMark is Row { correction_id: CorrectionId, next: NextMark }
data TouchedPaper is Row { correction_id: CorrectionId, summary: Summary }

fn save(chief: Chief, edit tx: Tx, correction_id: CorrectionId, plan: Plan) {
  author = chief.author()

  for standing in plan.standings { save_standing(author, edit tx, standing) }
  for paper_id, slots in plan.layouts { papers.save_slots(author, edit tx, paper_id, slots) }

  for some_marks in plan.marks.chunks(10_000) {
    rows = some_marks.map(next => CorrectedMark { correction_id, next })
    _ = tx.insert_all(chief.scorer().marks(), rows)
  }

  touched = plan.report.map(paper => TouchedPaper { correction_id, summary: paper.summary.value })
  _ = tx.insert_all(chief.touched_papers(), touched)
}

// Once a question is locked, an author's edit can't undo the correction.
fn save_standing(author: Author, edit tx: Tx, standing: Standing) {
  // A statement can't take an optional list, so an empty one stands for no pairing.
  partners = standing.pairing?.choices else List<Choice>()
  tx.must_change("""
    update {author.questions()}
    set key = {standing.key}, is_withdrawn = {standing.is_withdrawn}, is_locked = true,
      merged_into = {standing.merged_into}, pairing = nullif({partners}::bigint[], '\{}')
    where id = {standing.id}
    """)
}
