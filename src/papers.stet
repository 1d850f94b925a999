// Putting a paper together from the bank's questions.
import error
import json { Json }
import random
import sql { Row }
import server/db { Page, Tx }
import server/http { Created }
import server/owned
import server/row
import server/row_ids
import server/verbs { Verbs }
import ./access { Author, AuthorsTurn, Bearer, PaperId, QuestionId, Reader }
import ./changes { Slot }
import ./editions
import ./letters { Letter }
import ./marking { Boundaries }
import ./passages { Title }
import ./questions { Unusable, why_retired }
import ./shuffle { Choice, Shuffle }

pub fn add_routes(edit router: http.Router<Bearer>) {
  router.with(http.Options { cpu: 10s }, group => {
    group.change("POST /papers", add_paper)
    group.change("PUT /papers/:id", edit_paper)
  })

  router.read("GET /papers", list_papers)
  router.query("GET /papers/:id/scheme", show_scheme)
}

// A paper is a future one until it's taken, and is hidden from scorers until it's then opened.
pub data Paper is Json, Row {
  id: PaperId,
  title: Text,
  is_taken: Bool,
  is_open: Bool,
  boundaries: json.AsText<Boundaries>,
}

// The boundaries are part of the paper's own row.
pub Paper is row_ids.Searchable { skip boundaries }

pub fn find(reader: Reader, edit tx: Tx, id: PaperId) -> Paper {
  error.found(tx.find<Paper>(reader.papers(), id))
}

pub fn find_future(author: Author, edit tx: Tx, id: PaperId) -> Paper {
  paper = find(author.reader(), edit tx, id)
  if paper.is_taken {
    fail error.conflict("That paper has been taken.", code: "taken")
  }

  paper
}

pub fn find_taken(reader: Reader, edit tx: Tx, id: PaperId) -> Paper {
  paper = find(reader, edit tx, id)
  if not paper.is_taken {
    fail error.conflict("That paper hasn't been taken.", code: "not_taken")
  }

  paper
}

pub fn find_open(reader: Reader, edit tx: Tx, id: PaperId) -> Paper {
  paper = find_taken(reader, edit tx, id)
  if not paper.is_open {
    fail error.conflict("That paper hasn't been opened.", code: "not_open")
  }

  paper
}

fn list_papers(reader: Reader, paging: owned.Wanted<100>) -> Page<Paper> {
  db.page<Paper>(reader.papers(), "id", paging.page())
}

// ## Writing a paper

// If there's no order, a question that's on the paper already keeps its own. A new one has one
// drawn that no other paper has for it.
data Wanted is Json { question_id: QuestionId, choice_order: Shuffle? = none }

type WantedItems = List<Wanted>
  where 1 <= it.size <= 500 and Set.of(it.map(item => item.question_id)).size == it.size,
    "must be 1 to 500 different questions"

data Draft is Json { title: Title, boundaries: Boundaries, items: WantedItems }

fn add_paper(turn: AuthorsTurn, edit tx: Tx, draft: Draft) -> Created<MarkScheme> {
  author = turn.author
  id = row.required(tx.execute_one<PaperId>("""
    insert into {author.papers()} (title, boundaries)
    values ({draft.title}, {json.AsText(draft.boundaries)}) returning id
    """))
  save_slots(author, edit tx, id, lay_out(author, edit tx, id, draft.items))
  Created(show_scheme(author, edit tx, id))
}

fn edit_paper(turn: AuthorsTurn, edit tx: Tx, id: PaperId, draft: Draft) -> MarkScheme {
  author = turn.author
  _ = find_future(author, edit tx, id)
  tx.must_change("""
    update {author.papers()}
    set title = {draft.title}, boundaries = {json.AsText(draft.boundaries)} where id = {id}
    """)
  save_slots(author, edit tx, id, lay_out(author, edit tx, id, draft.items))
  show_scheme(author, edit tx, id)
}

data Offered is Row {
  id: QuestionId,
  choice_count: Size,
  is_withdrawn: Bool,
  merged_into: QuestionId?,
}

fn lay_out(author: Author, edit tx: Tx, paper_id: PaperId, wanted: [Wanted]) -> List<Slot> {
  ids = wanted.map(item => item.question_id)
  found = tx.all<Offered>("""
    select id, cardinality(choices) as choice_count, is_withdrawn, merged_into
    from {author.questions()} where id = any({ids})
    """)
  current = tx.all<Slot>(
    "select question_id, choice_order from {author.items()} where paper_id = {paper_id}"
  )

  var slots = List<Slot>()
  for at, item in wanted {
    question = found.first_where(each => each.id == item.question_id)
      else fail bad_item(at, Unusable.missing.reason())
    if why_retired(question.is_withdrawn, question.merged_into) is some(why) {
      fail bad_item(at, why.reason())
    }

    kept = current.first_where(slot => slot.question_id == question.id)?.choice_order
    choice_order = item.choice_order else kept else draw_order(author, edit tx, paper_id, question)
    if choice_order.count() != question.choice_count {
      fail bad_item(at, "The order has to have each of the question's choices.")
    }

    slots.push(Slot { question_id: question.id, choice_order })
  }

  slots
}

// It reads one question's orders at a time, since a whole paper's grow too many to hold.
fn draw_order(author: Author, edit tx: Tx, paper_id: PaperId, question: Offered) -> Shuffle {
  used = tx.all<Slot>("""
    select distinct question_id, choice_order from {author.items()}
    where question_id = {question.id} and paper_id <> {paper_id}
    """)

  var rng = random.new(Random.below(1 << 62))
  Shuffle.fresh(question.choice_count, used.map(slot => slot.choice_order), edit rng)
}

fn bad_item(at: Int, take reason: error.Sentence) -> error.Error {
  error.with_field(error.bad_request(reason), "items[{at}]")
}

data Item is Row { paper_id: PaperId, number: Int, slot: Slot }

// Replaces all of a future paper's questions, and numbers them from 1.
pub fn save_slots(author: Author, edit tx: Tx, paper_id: PaperId, slots: [Slot]) {
  items = List.filled_by(slots.size, at => Item { paper_id, number: at + 1, slot: slots[at] })
  tx.execute("delete from {author.items()} where paper_id = {paper_id}")
  _ = tx.insert_all(author.items(), items)
}

// ## The mark scheme

// A scheme shows a question's key even if it has been withdrawn.
data SchemeRow is Row { number: Int, slot: Slot, key: Choice, is_withdrawn: Bool }

pub data SchemeLine is Json {
  number: Int,
  question_id: QuestionId,
  choice_order: Shuffle,
  key: Letter,
  is_withdrawn: Bool,
}

// The edition changes whenever the boundaries or a key letter do. The keys could be found from it
// by trial, so it's as secret as they are.
pub data MarkScheme is Json { paper: Paper, scheme_edition: Text, items: List<SchemeLine> }
pub MarkScheme is row_ids.Searchable { skip scheme_edition }

// What a scheme's edition covers.
data SchemeContent is Json { boundaries: Boundaries, keys: List<Letter> }

fn show_scheme(author: Author, edit tx: Tx, id: PaperId) -> MarkScheme {
  paper = find(author.reader(), edit tx, id)
  mark_scheme(author, edit tx, paper)
}

pub fn mark_scheme(author: Author, edit tx: Tx, paper: Paper) -> MarkScheme {
  rows = tx.all<SchemeRow>("""
    select item.number, item.question_id, item.choice_order, question.key, question.is_withdrawn
    from {author.items()} join {author.questions()} on question.id = item.question_id
    where item.paper_id = {paper.id} order by item.number
    """)

  items = rows.map(each => {
    Slot { question_id, choice_order } = each.slot
    SchemeLine {
      number: each.number,
      question_id,
      choice_order,
      key: letters.letter_of(choice_order, each.key),
      is_withdrawn: each.is_withdrawn,
    }
  })

  content = SchemeContent { boundaries: paper.boundaries.value, keys: items.map(item => item.key) }
  MarkScheme { paper, scheme_edition: editions.of(content), items }
}
