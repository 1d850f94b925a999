// New keys and withdrawals. Merges are in merges.tests.
import keys
import server/scenarios
import ./board {
  apply, capital, chief, expect_conflict, history, key_letters, load, loaded_city_papers,
  new_question, rekey, rekeyed_city_report, report_lines, results, with_server, withdraw,
}

with scenarios, Keys, keys.KeyChecks = board.fake_keys()

const withdrawn_report: List<Text> = [
  "paper 1 rescored [1] of 3",
  "ann 1/2 B -> 1/1 A",
  "paper 2 rescored [2] of 2",
  "ed 1/2 B -> 1/1 A",
  "paper 3 question_removed [1] of 0",
]

test "a preview lists each paper and each grade that would move, and changes nothing" {
  with_server(() => {
    loaded_city_papers()
    expect report_lines(chief().post("/corrections/preview", rekey(1, 1))) == rekeyed_city_report
    expect report_lines(chief().post("/corrections/preview", withdraw(1))) == withdrawn_report
    expect results(1) == ["ann 1/2 B", "bo 2/2 A", "cy 0/2 U"] and key_letters(3) == "AA"
  })
}

test "a new key has to be another of a real question's choices" {
  with_server(() => {
    question = new_question(capital, 2)
    expect_conflict(chief().post("/corrections/preview", rekey(question, 2)), "same_key")
    expect chief().post("/corrections/preview", rekey(question, 4)).text_at("field") == "key"
    expect chief().post("/corrections/preview", rekey(99, 1)).text_at("field") == "question_id"
  })
}

test "a new key reaches every paper, whatever its order, and the old marks are kept" {
  with_server(() => {
    loaded_city_papers()
    made = apply(rekey(1, 1))
    expect report_lines(made) == rekeyed_city_report and made.int_at("correction.previous_key") == 2
    expect results(1) == ["ann 2/2 A", "bo 1/2 B", "cy 0/2 U"]
    expect [1, 2, 3].map(paper => key_letters(paper)) == ["BA", "BA", "CA"]

    _ = apply(rekey(1, 3))
    expect history(2) == ["2/2 A", "1/2 B", "1/2 B"] and history(3) == ["0/2 U", "0/2 U", "1/2 B"]
    expect chief().get("/scripts/2").int_at("history.2.correction_id") == 2
    expect history(6) == ["1/1 A"]
  })
}

test "a withdrawal renumbers a future paper, and not one that was taken" {
  with_server(() => {
    loaded_city_papers()
    before = chief().get("/papers/1")
    expect report_lines(apply(withdraw(1))) == withdrawn_report

    (past, future) = (chief().get("/papers/1"), chief().get("/papers/3/scheme"))
    expect past.json_at("booklet") == before.json_at("booklet")
    expect past.json_at("withdrawn_numbers") == "[1]"
    expect future.int_at("items.size") == 1 and future.int_at("items.0.number") == 1
    expect future.int_at("items.0.question_id") == 2
    expect chief().get("/scripts/1").text_at("answers.0.picked.text") == "Paris"

    // A script that arrives late still has a place for the withdrawn question.
    expect load(1, ["gus CA"]).status() == 201
    expect results(1) == ["ann 1/1 A", "bo 1/1 A", "cy 0/1 U", "gus 1/1 A"]
  })
}

test "a withdrawal records who made it, and a script still shows what was picked" {
  with_server(() => {
    board.loaded_capital_paper()
    made = board.hire("di", :chief).post("/corrections", withdraw(1))
    expect made.int_at("correction.made_by") == 2 and made.int_at("correction.previous_key") == 1

    ann = chief().get("/scripts/1")
    expect ann.json_at("answers.0.is_withdrawn") == "true"
    expect ann.json_at("answers.0.picked") == `{"letter":"B","choice":2,"text":"Lyon"}`
    expect history(1) == ["0/1 fail", "0/0 none"] and ann.int_at("history.1.correction_id") == 1
  })
}

test "a withdrawn question can't be corrected or set again" {
  with_server(() => {
    question = new_question(capital, 1)
    _ = apply(withdraw(question))
    expect_conflict(apply(each(withdraw(question), rekey(question, 2))), "withdrawn")
    expect chief().post("/papers", board.paper_body([(question, [1, 2, 3])])).status() == 400
  })
}

test "with every question withdrawn, a past paper has no grades and a future one can't be taken" {
  with_server(() => {
    loaded_city_papers()
    for question in [1, 2] { _ = apply(withdraw(question)) }
    expect history(1) == ["1/2 B", "1/1 A", "0/0 none"]
    expect_conflict(board.take_with(3, board.approval(3)), "empty")
  })
}

test "an author's edit can't undo a correction" {
  with_server(() => {
    question = new_question(capital, 2)
    expect apply(rekey(question, 1)).status() == 201
    expect chief().put("/questions/{question}", board.question_body(capital, 2)).status() == 409
  })
}
