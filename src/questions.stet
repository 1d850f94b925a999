// The questions that authors write.
import error
import json { Json }
import sql { Row }
import server/db { Page, Tx }
import server/http { Created }
import server/owned
import server/row
import server/verbs { Verbs }
import ./access { Author, AuthorsTurn, Bearer, PassageId, QuestionId }
import ./shuffle { Choice, Shuffle, max_choices }

pub fn add_routes(edit router: http.Router<Bearer>) {
  router.change("POST /questions", add_question)
  router.read("GET /questions", list_questions)
  router.query("GET /questions/:id", show_question)
  router.change("PUT /questions/:id", edit_question)
}

type Stem = Text where it.size <= 10_000 and not it.is_blank(), "must have 1 to 10,000 bytes"
type ChoiceText = Text where it.size <= 1_000 and not it.is_blank(), "must have 1 to 1,000 bytes"

type Choices = List<ChoiceText>
  where 2 <= it.size <= max_choices and Set.of(it).size == it.size,
    "must be 2 to 26 different texts"

data Draft is Json { stem: Stem, choices: Choices, key: Choice, passage_id: PassageId? = none }

pub data Question is Json, Row {
  id: QuestionId,
  passage_id: PassageId?,
  stem: Text,
  choices: List<Text>,
  key: Choice,
  is_locked: Bool,
  is_withdrawn: Bool,
  merged_into: QuestionId?,
  pairing: Shuffle?,
}

// Why a question can't be set on a paper, corrected or merged into.
pub type Unusable = missing | withdrawn | merged(QuestionId)

// Returns none if a question that's stored like this is still in the bank.
pub fn why_retired(is_withdrawn: Bool, merged_into: QuestionId?) -> Unusable? {
  if is_withdrawn { return :withdrawn }
  :merged(try merged_into)
}

pub fn Unusable.reason(self) -> error.Sentence {
  match self {
    :missing => "There's no such question."
    :withdrawn => "That question was withdrawn."
    :merged(survivor) => "That question was merged into question {survivor.value}."
  }
}

fn Unusable.refusal(self, field: Str) -> error.Error {
  refusal = match self {
    :missing => error.bad_request(@reason())
    :withdrawn => error.conflict(@reason(), code: "withdrawn")
    :merged(_) => error.conflict(@reason(), code: "merged")
  }

  error.with_field(refusal, field)
}

// Finds the question that a request's `field` names, which mustn't have left the bank.
pub fn find_in_use(author: Author, edit tx: Tx, id: QuestionId, field: Str) -> Question {
  question = tx.find<Question>(author.questions(), id) else fail Unusable.missing.refusal(field)
  if why_retired(question.is_withdrawn, question.merged_into) is some(why) {
    fail why.refusal(field)
  }

  question
}

fn check_draft(author: Author, edit tx: Tx, draft: Draft) {
  if draft.key > draft.choices.size { fail no_such_key() }

  passage_id = draft.passage_id else return
  if tx.one<Int>("select id from {author.passages()} where id = {passage_id}") is none {
    fail error.with_field(error.bad_request("There's no such passage."), "passage_id")
  }
}

pub fn no_such_key() -> error.Error {
  error.with_field(error.bad_request("The key has to be the number of a choice."), "key")
}

fn add_question(turn: AuthorsTurn, edit tx: Tx, draft: Draft) -> Created<Question> {
  author = turn.author
  check_draft(author, edit tx, draft)
  Created(row.required(tx.execute_one<Question>("""
    insert into {author.questions()} (passage_id, stem, choices, key)
    values ({draft.passage_id}, {draft.stem}, {draft.choices}::text[], {draft.key}) returning *
    """)))
}

data Filter is http.Query { passage_id: PassageId? = none }

fn list_questions(author: Author, filter: Filter, paging: owned.Wanted<100>) -> Page<Question> {
  var rows = author.questions()
  if filter.passage_id is some(passage_id) { rows = rows.where("passage_id = {passage_id}") }
  db.page<Question>(rows, "id", paging.page())
}

fn show_question(author: Author, edit tx: Tx, id: QuestionId) -> Question {
  error.found(tx.find<Question>(author.questions(), id))
}

fn edit_question(turn: AuthorsTurn, edit tx: Tx, id: QuestionId, draft: Draft) -> Question {
  author = turn.author
  if show_question(author, edit tx, id).is_locked {
    fail error.conflict("Only a correction can change that question now.", code: "locked")
  }

  check_draft(author, edit tx, draft)
  row.required(tx.execute_one<Question>("""
    update {author.questions()}
    set passage_id = {draft.passage_id}, stem = {draft.stem}, choices = {draft.choices}::text[],
      key = {draft.key}
    where id = {id} returning *
    """))
}

// Authors can never edit these questions again, or their passages.
pub fn lock_with_passages(author: Author, edit tx: Tx, ids: [QuestionId]) {
  tx.execute(
    "update {author.questions()} set is_locked = true where id = any({ids}) and not is_locked"
  )
  tx.execute("""
    update {author.passages()} set is_locked = true
    where id in (select question.passage_id from {author.questions()} where question.id = any({ids}))
      and not is_locked
    """)
}
