import keys
import tasks
import server/scenarios
import ./board {
  capital, chief, expect_conflict, load, new_paper, new_question, results, sat_paper, with_server,
}

with scenarios, Keys, keys.KeyChecks = board.fake_keys()

test "one bad script refuses its whole batch, and the reply says where" {
  with_server(() => {
    paper = sat_paper([(new_question(capital, 1), [3, 1, 2])])
    expect load(paper, ["ann B", "bo D"]).text_at("field") == "scripts[1].answers[0]"
    expect load(paper, ["ann B", "bo AA"]).text_at("field") == "scripts[1].answers"
    expect load(paper, ["ann B", "bo b"]).status() == 400
    expect load(paper, ["ann B", "ann A"]).status() == 400
    expect results(paper).is_empty()

    expect load(paper, ["ann B"]).status() == 201
    expect_conflict(load(paper, ["bo B", "ann A"]), "already_loaded")
    expect results(paper) == ["ann 1/1 A"]
  })
}

test "a future paper takes no answers" {
  with_server(() => {
    paper = new_paper([(new_question(capital, 1), [3, 1, 2])])
    expect_conflict(load(paper, ["ann B"]), "not_taken")
  })
}

test "a load that's repeated with its idempotency key gets the same reply, and adds nothing" {
  with_server(() => {
    board.loaded_capital_paper()
    retrying = chief().with_header("idempotency-key", "late-script")
    replies = List.filled_by(2, _ => retrying.post("/papers/1/scripts", board.batch(["cy A"])))
    expect replies.all(reply => reply.status() == 201) and replies[0].body == replies[1].body

    expect_conflict(load(1, ["cy A"]), "already_loaded")
    expect results(1).size == 3
  })
}

test "when two scorers load one candidate at once, only one does" {
  with_server(() => {
    paper = sat_paper([(new_question(capital, 1), [3, 1, 2])])
    statuses = tasks.map_index(2, _ => load(paper, ["ann B"]).status())
    expect statuses.sorted() == [201, 409] and results(paper) == ["ann 1/1 A"]
  })
}

test "a scorer who loses a race is told which candidate was already loaded" {
  with_server(() => {
    paper = sat_paper([(new_question(capital, 1), [3, 1, 2])])
    replies =
      board.overlap(() => load(paper, ["ann B", "bo B"]), () => load(paper, ["cy A", "ann A"]))

    // It has to end just as if one had been sent after the other.
    (refused, field, marks) = if replies[0].status() == 201 {
      (1, "scripts[1].candidate", "ann 1/1 A, bo 1/1 A")
    } else {
      (0, "scripts[0].candidate", "cy 0/1 U, ann 0/1 U")
    }

    expect replies[1 - refused].status() == 201
    expect_conflict(replies[refused], "already_loaded")
    expect replies[refused].text_at("field") == field
    expect results(paper).join(", ") == marks
  })
}
