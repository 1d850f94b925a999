// A paper as its candidates see it. Taking it fixes that for good, and opening it shows it to
// scorers.
import error
import json { Json }
import sql { Row }
import server/db { Tx }
import server/http
import server/verbs { Verbs }
import ./access { Bearer, ChiefsTurn, PaperId, PassageId, Reader, SetQuestion }
import ./editions
import ./letters { Printed }
import ./papers { Paper }
import ./questions { lock_with_passages }

pub fn add_routes(edit router: http.Router<Bearer>) {
  // The largest booklet has 43 MB of text, which JSON's escapes can make six times as long.
  router.with(http.Options { cpu: 20s, memory: 2 << 30 }, group => {
    group.query("GET /papers/:id", show_paper)
    group.change("POST /papers/:id/take", take_paper)
  })

  router.change("POST /papers/:id/open", open_paper)
}

pub fn set_questions(reader: Reader, edit tx: Tx, id: PaperId) -> List<SetQuestion> {
  tx.all<SetQuestion>("select * from {reader.questions_on(id)} question order by number")
}

data PrintedPassage is Json, Row { id: PassageId, title: Text, text: Text }

data PrintedQuestion is Json {
  number: Int,
  passage_id: PassageId?,
  stem: Text,
  choices: List<Printed>,
}

// Each passage is printed once, and only while one of the paper's questions needs it.
data Booklet is Json {
  title: Text,
  passages: List<PrintedPassage>,
  questions: List<PrintedQuestion>,
}

// The edition changes whenever anything in the booklet does. A question that's withdrawn after the
// paper was taken stays in the booklet.
data PrintedPaper is Json {
  id: PaperId,
  is_taken: Bool,
  is_open: Bool,
  edition: Text,
  booklet: Booklet,
  withdrawn_numbers: List<Int>,
}

fn show_paper(reader: Reader, edit tx: Tx, id: PaperId) -> PrintedPaper {
  paper = papers.find(reader, edit tx, id)
  editions.allow_time_to_hash(edit tx)
  print(reader, edit tx, paper)
}

fn print(reader: Reader, edit tx: Tx, paper: Paper) -> PrintedPaper {
  set = set_questions(reader, edit tx, paper.id)
  withdrawn_numbers = set.filter(each => each.is_withdrawn).map(each => each.number)
  questions = set.map(each => PrintedQuestion {
    number: each.number,
    passage_id: each.passage_id,
    stem: each.stem,
    choices: letters.print(each.choices, each.choice_order),
  })

  passage_ids = questions.filter_map(question => question.passage_id)
  passages = tx.all<PrintedPassage>("""
    select id, title, text from {reader.passages_on(paper.id)}
    order by array_position({passage_ids}::bigint[], id)
    """)

  booklet = Booklet { title: paper.title, passages, questions }
  edition = editions.of(booklet)
  PrintedPaper {
    id: paper.id,
    is_taken: paper.is_taken,
    is_open: paper.is_open,
    edition,
    booklet,
    withdrawn_numbers,
  }
}

data Sitting is Json { edition: Text, scheme_edition: Text }

// Asking for the edition stops a copy that was printed before a repair or an edit from being marked
// as if it were the paper as it is now. The scheme's edition does the same for what isn't printed.
fn take_paper(turn: ChiefsTurn, edit tx: Tx, id: PaperId, sitting: Sitting) {
  author = turn.chief.author()
  paper = papers.find_future(author, edit tx, id)
  editions.allow_time_to_hash(edit tx)
  printed = print(author.reader(), edit tx, paper)
  if printed.edition != sitting.edition {
    fail error.conflict("The paper has changed since that edition.", code: "stale_edition")
  }

  scheme = papers.mark_scheme(author, edit tx, paper)
  if scheme.scheme_edition != sitting.scheme_edition {
    fail error.conflict("The mark scheme has changed since that edition.", code: "stale_scheme")
  }

  if printed.booklet.questions.is_empty() {
    fail error.conflict("All of that paper's questions were withdrawn.", code: "empty")
  }

  tx.must_change("update {author.papers()} set is_taken = true where id = {id}")
  lock_with_passages(author, edit tx, scheme.items.map(item => item.question_id))
}

fn open_paper(turn: ChiefsTurn, edit tx: Tx, id: PaperId) {
  author = turn.chief.author()
  if papers.find_taken(author.reader(), edit tx, id).is_open {
    fail error.conflict("That paper is already open.", code: "already_open")
  }

  tx.must_change("update {author.papers()} set is_open = true where id = {id}")
}
