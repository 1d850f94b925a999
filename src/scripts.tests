import json
import keys
import tasks
import server/scenarios
import ./board {
  capital, chief, expect_conflict, hire, load, new_paper, new_question, results, sat_paper,
  with_server,
}

with scenarios, Keys, keys.KeyChecks = board.fake_keys()

test "the same letter is a different choice on another paper" {
  with_server(() => {
    question = new_question(capital, 1)
    (first, second) = (sat_paper([(question, [3, 1, 2])]), sat_paper([(question, [1, 3, 2])]))
    expect load(first, ["ann B", "bo A", "cy -"]).status() == 201
    expect load(second, ["di B"]).text_at("scripts.0.mark.grade") == "U"
    expect results(first) == ["ann 1/1 A", "bo 0/1 U", "cy 0/1 U"]

    sam = hire("sam", :scorer)
    picked = [1, 3, 4].map(id => sam.get("/scripts/{id}").json_at("answers.0.picked"))
    expect picked[0] == `{"letter":"B","choice":1,"text":"Paris"}`
    expect picked[1] == "null"
    expect picked[2] == `{"letter":"B","choice":3,"text":"Nice"}`
    expect sam.get("/papers/{first}/scripts?candidate=bo").int_at("items.0.id") == 2
  })
}

test "one bad script refuses its whole batch, and the reply says where" {
  with_server(() => {
    paper = sat_paper([(new_question(capital, 1), [3, 1, 2])])
    expect load(paper, ["ann B", "bo D"]).text_at("field") == "scripts[1].answers[0]"
    expect load(paper, ["ann B", "bo AA"]).text_at("field") == "scripts[1].answers"
    expect load(paper, ["ann B", "bo b"]).status() == 400
    expect load(paper, ["ann B", "ann A"]).status() == 400
    expect results(paper).is_empty()

    expect load(paper, ["ann B"]).status() == 201
    expect_conflict(load(paper, ["bo B", "ann A"]), "already_loaded")
    expect results(paper) == ["ann 1/1 A"]
  })
}

test "a future paper takes no answers" {
  with_server(() => {
    paper = new_paper([(new_question(capital, 1), [3, 1, 2])])
    expect_conflict(load(paper, ["ann B"]), "not_taken")
  })
}

test "when two scorers load one candidate at once, only one does" {
  with_server(() => {
    paper = sat_paper([(new_question(capital, 1), [3, 1, 2])])
    statuses = tasks.map_index(2, _ => load(paper, ["ann B"]).status())
    expect statuses.sorted() == [201, 409] and results(paper) == ["ann 1/1 A"]
  })
}

test "a scorer who loses a race is told which candidate was already loaded" {
  with_server(() => {
    paper = sat_paper([(new_question(capital, 1), [3, 1, 2])])
    replies =
      board.overlap(() => load(paper, ["ann B", "bo B"]), () => load(paper, ["cy A", "ann A"]))

    // It has to end just as if one had been sent after the other.
    (refused, field, marks) = if replies[0].status() == 201 {
      (1, "scripts[1].candidate", "ann 1/1 A, bo 1/1 A")
    } else {
      (0, "scripts[0].candidate", "cy 0/1 U, ann 0/1 U")
    }

    expect replies[1 - refused].status() == 201
    expect_conflict(replies[refused], "already_loaded")
    expect replies[refused].text_at("field") == field
    expect results(paper).join(", ") == marks
  })
}

test "no kind of space around a candidate lets them be loaded twice" {
  with_server(() => {
    paper = sat_paper([(new_question(capital, 1), [3, 1, 2])])
    expect load(paper, ["ann B"]).status() == 201
    for space in ["\t", "\u{a0}", "\u{2009}", "\u{3000}", "\u{200b}", "\u{feff}"] {
      expect load(paper, ["ann{space} A"]).status() == 400
      expect load(paper, ["{space}ann A"]).status() == 400
    }

    expect load(paper, ["ann\u{a0}lee A"]).status() == 201
  })
}

test "two spellings of an accent are one candidate, who's shown as they were loaded" {
  with_server(() => {
    paper = board.future_example_paper()
    board.take_paper(paper)
    _ = board.open(paper)
    expect load(paper, ["Jose\u{301} BB"]).text_at("scripts.0.candidate") == "Jose\u{301}"

    again = load(paper, ["Jos\u{e9} BB"])
    expect_conflict(again, "already_loaded")
    expect again.text_at("field") == "scripts[0].candidate"
    for name in ["Jose\u{301}", "Jos\u{e9}"] { expect board.search(paper, name) == ["Jose\u{301}"] }

    expect load(paper, ["Ren\u{e9} BB", "Rene\u{301} BB"]).status() == 400
    expect results(paper) == ["Jose\u{301} 1/2 pass"]
    for sheet in ["Jose BB", "jos\u{e9} BB"] { expect load(paper, [sheet]).status() == 201 }
  })
}

test "a load that's repeated with its idempotency key gets the same reply, and adds nothing" {
  with_server(() => {
    board.loaded_capital_paper()
    retrying = chief().with_header("idempotency-key", "late-script")
    replies = List.filled_by(2, _ => retrying.post("/papers/1/scripts", board.batch(["cy A"])))
    expect replies.all(reply => reply.status() == 201) and replies[0].body == replies[1].body

    expect_conflict(load(1, ["cy A"]), "already_loaded")
    expect results(1).size == 3
  })
}

test "a paper's scripts are listed a page at a time, of up to 1,000" {
  with_server(() => {
    board.loaded_capital_paper()
    expect load(1, ["cy A"]).status() == 201
    first = chief().get("/papers/1/scripts?limit=2")
    expect board.candidates_in(first) == ["ann", "bo"]

    rest = chief().get("/papers/1/scripts?limit=2&after={first.text_at("next")}")
    expect board.candidates_in(rest) == ["cy"]
    expect json.parse(rest.body).at("next").opt_text() is none

    expect chief().get("/papers/1/scripts?limit=1000").status() == 200
    expect chief().get("/papers/1/scripts?limit=1001").status() == 400
  })
}
