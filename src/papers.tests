import json
import keys
import server/scenarios { Reply }
import ./board {
  capital, chief, hire, key_letters, new_paper, new_question, paper_body, question_body,
  with_server,
}

with scenarios, Keys, keys.KeyChecks = board.fake_keys()

test "one question has a different key letter on each paper" {
  with_server(() => {
    question = new_question(capital, 1)
    first = new_paper([(question, [3, 1, 2])])
    second = new_paper([(new_question(["yes", "no"], 2), [2, 1]), (question, [2, 3, 1])])
    expect key_letters(first) == "B" and key_letters(second) == "AC"

    expect chief().put("/papers/{first}", paper_body([(question, [1, 3, 2])])).status() == 200
    expect key_letters(first) == "A"
  })
}

test "a paper has real questions, once each, with all of their choices" {
  with_server(() => {
    question = new_question(capital, 1)
    bodies = [
      paper_body([]),
      paper_body([(99, [1, 2, 3])]),
      paper_body([(question, [1, 2])]),
      paper_body([(question, [1, 2, 2])]),
      paper_body([(question, [1, 2, 4])]),
      paper_body([(question, [1, 2, 3]), (question, [3, 2, 1])]),
    ]
    for body in bodies { expect chief().post("/papers", body).status() == 400 }
    expect chief().get("/papers").int_at("items.size") == 0
  })
}

test "a question on a paper can be reworded, but keeps its number of choices" {
  with_server(() => {
    question = new_question(capital, 1)
    paper = new_paper([(question, [3, 1, 2])])
    expect chief().put("/questions/{question}", question_body(["a", "b"], 1)).status() == 409
    expect chief().put("/questions/{question}", question_body(["a", "b", "c"], 3)).status() == 200
    expect key_letters(paper) == "A"
  })
}

test "a scorer doesn't see future papers" {
  with_server(() => {
    _ = new_paper([(new_question(capital, 1), [1, 2, 3])])
    expect hire("ann", :author).get("/papers").text_at("items.0.boundaries.0.grade") == "A"
    expect hire("sam", :scorer).get("/papers").int_at("items.size") == 0
  })
}

test "papers that leave the order open each get a different one" {
  with_server(() => {
    question = new_question(capital, 1)
    _ = new_paper([(question, [1, 2, 3])])
    body = paper_body([(question, [])]).replace(`,"choice_order":[]`, "")
    var orders = Set<Text>()
    for _ in 0..5 {
      orders.add(chief().post("/papers", body).json_at("items.0.choice_order"))
    }

    expect orders.size == 5 and not orders.has("[1,2,3]")
    expect chief().post("/papers", body).status() == 201
  })
}

const five_orders: List<List<Int>> = [[1, 2, 3], [1, 3, 2], [2, 1, 3], [2, 3, 1], [3, 1, 2]]

// With ten questions, a draw that overlooked those papers would pass once in 60 million runs.
test "a drawn order avoids those of future, taken and open papers alike" {
  with_server(() => {
    (is_taken, is_open) = each((false, false), (true, false), (true, true))
    questions = List.filled_by(10, _ => new_question(capital, 1))
    for order in five_orders {
      paper = new_paper(questions.map(question => (question, order)))
      if is_taken { board.take_paper(paper) }
      if is_open { expect board.open(paper).status() == 204 }
    }

    body = paper_body(questions.map(question => (question, List<Int>())))
    drawn = chief().post("/papers", body.replace(`,"choice_order":[]`, ""))
    for at in 0..10 { expect drawn.json_at("items.{at}.choice_order") == "[3,2,1]" }
  })
}

// Only the questions in `given` have an order in the request.
fn body_without_orders(questions: [Int], given: Map<Int, List<Int>> = Map()) -> Text {
  items = questions.map(question => (question, given.get(question) else List<Int>()))
  paper_body(items).replace(`,"choice_order":[]`, "")
}

fn orders(scheme: Reply) -> List<Text> {
  List.filled_by(scheme.int_at("items.size"), at => scheme.json_at("items.{at}.choice_order"))
}

test "saving a paper keeps its questions' orders, unless the request gives another" {
  with_server(() => {
    al = hire("al", :author)
    questions = List.filled_by(11, _ => new_question(["w", "x", "y", "z"], 1))
    body = body_without_orders(questions[..10])
    first = al.post("/papers", body)
    edition = board.edition(1)
    expect al.put("/papers/1", body).body == first.body and board.edition(1) == edition

    easier = al.put("/papers/1", body.replace(`"percent":50`, `"percent":40`))
    expect easier.json_at("items") == first.json_at("items") and board.edition(1) == edition
    expect easier.text_at("scheme_edition") != first.text_at("scheme_edition")

    var expected = orders(first)
    another = json.decode<List<Int>>(expected[3]).reversed()
    expected[3] = json.encode(another)
    given = Map.of_pairs([(questions[3], another)])
    grown = al.put("/papers/1", body_without_orders(questions.reversed(), given))
    expect orders(grown)[1..] == expected.reversed()
  })
}

test "a kept order is the paper's own, even if another has it or a merge carried it over" {
  with_server(() => {
    (duplicate, survivor) = (new_question(capital, 1), new_question(["Nice", "Paris", "Lyon"], 2))
    _ = new_paper([(survivor, [1, 3, 2])])
    for _ in 0..2 { _ = new_paper([(duplicate, [3, 1, 2])]) }
    expect board.apply(board.merge(duplicate, survivor)).status() == 201
    expect orders(chief().put("/papers/2", body_without_orders([survivor]))) == ["[1,2,3]"]
  })
}
