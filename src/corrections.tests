import keys
import server/scenarios
import ./board {
  apply, capital, chief, expect_conflict, history, key_letters, load, merge, new_paper,
  new_question, previewed, rekey, report_lines, results, sat_paper, with_server, withdraw,
}

with scenarios, Keys, keys.KeyChecks = board.fake_keys()

// Question 1 is wrongly keyed as Lyon. It's on two taken papers and on the future paper 3, in a
// different order on each. Paper 4 doesn't use it.
fn set_up() {
  (city, other) = (new_question(capital, 2), new_question(["yes", "no"], 1))
  _ = load(sat_paper([(city, [3, 1, 2]), (other, [1, 2])]), ["ann BA", "bo CA", "cy AB"])
  _ = load(sat_paper([(other, [2, 1]), (city, [1, 3, 2])]), ["di AA", "ed B-"])
  _ = new_paper([(city, [2, 3, 1]), (other, [1, 2])])
  _ = load(sat_paper([(other, [1, 2])]), ["fay A"])
}

const rekeyed_report: List<Text> = [
  "paper 1 rescored [1] of 3",
  "ann 1/2 B -> 2/2 A",
  "bo 2/2 A -> 1/2 B",
  "paper 2 rescored [2] of 2",
  "di 0/2 U -> 1/2 B",
  "paper 3 rekeyed [1] of 0",
]

const withdrawn_report: List<Text> = [
  "paper 1 rescored [1] of 3",
  "ann 1/2 B -> 1/1 A",
  "paper 2 rescored [2] of 2",
  "ed 1/2 B -> 1/1 A",
  "paper 3 question_removed [1] of 0",
]

test "a preview lists each paper and each grade that would move, and changes nothing" {
  with_server(() => {
    set_up()
    expect report_lines(chief().post("/corrections/preview", rekey(1, 1))) == rekeyed_report
    expect report_lines(chief().post("/corrections/preview", withdraw(1))) == withdrawn_report
    expect results(1) == ["ann 1/2 B", "bo 2/2 A", "cy 0/2 U"] and key_letters(3) == "AA"
  })
}

test "a new key has to be another of a real question's choices" {
  with_server(() => {
    question = new_question(capital, 2)
    expect_conflict(chief().post("/corrections/preview", rekey(question, 2)), "same_key")
    expect chief().post("/corrections/preview", rekey(question, 4)).text_at("field") == "key"
    expect chief().post("/corrections/preview", rekey(99, 1)).text_at("field") == "question_id"
  })
}

test "a new key reaches every paper, whatever its order, and the old marks are kept" {
  with_server(() => {
    set_up()
    made = apply(rekey(1, 1))
    expect report_lines(made) == rekeyed_report and made.int_at("correction.previous_key") == 2
    expect results(1) == ["ann 2/2 A", "bo 1/2 B", "cy 0/2 U"]
    expect [1, 2, 3].map(paper => key_letters(paper)) == ["BA", "BA", "CA"]

    _ = apply(rekey(1, 3))
    expect history(2) == ["2/2 A", "1/2 B", "1/2 B"] and history(3) == ["0/2 U", "0/2 U", "1/2 B"]
    expect chief().get("/scripts/2").int_at("history.2.correction_id") == 2
    expect history(6) == ["1/1 A"]
  })
}

test "a withdrawal renumbers a future paper, and not one that was taken" {
  with_server(() => {
    set_up()
    before = chief().get("/papers/1")
    expect report_lines(apply(withdraw(1))) == withdrawn_report

    (past, future) = (chief().get("/papers/1"), chief().get("/papers/3/scheme"))
    expect past.json_at("booklet") == before.json_at("booklet")
    expect past.json_at("withdrawn_numbers") == "[1]"
    expect future.int_at("items.size") == 1 and future.int_at("items.0.number") == 1
    expect future.int_at("items.0.question_id") == 2
    expect chief().get("/scripts/1").text_at("answers.0.picked.text") == "Paris"

    // A script that arrives late still has a place for the withdrawn question.
    expect load(1, ["gus CA"]).status() == 201
    expect results(1) == ["ann 1/1 A", "bo 1/1 A", "cy 0/1 U", "gus 1/1 A"]
  })
}

test "a withdrawn question can't be corrected or set again" {
  with_server(() => {
    question = new_question(capital, 1)
    _ = apply(withdraw(question))
    expect_conflict(apply(each(withdraw(question), rekey(question, 2))), "withdrawn")
    expect chief().post("/papers", board.paper_body([(question, [1, 2, 3])])).status() == 400
  })
}

test "with every question withdrawn, a past paper has no grades and a future one can't be taken" {
  with_server(() => {
    set_up()
    for question in [1, 2] { _ = apply(withdraw(question)) }
    expect history(1) == ["1/2 B", "1/1 A", "0/0 none"]
    expect_conflict(board.take_with(3, board.approval(3)), "empty")
  })
}

test "an author's edit can't undo a correction" {
  with_server(() => {
    question = new_question(capital, 2)
    expect apply(rekey(question, 1)).status() == 201
    expect chief().put("/questions/{question}", board.question_body(capital, 2)).status() == 409
  })
}

test "a merge moves no grade, and later corrections reach the duplicate's past papers" {
  with_server(() => {
    set_up()
    survivor = new_question(["Nizza", "Paris", "Lyon"], 3)
    booklet = chief().get("/papers/1").json_at("booklet")
    expect report_lines(apply(previewed(merge(1, survivor, [2, 3, 1])))) == [
      "paper 1 rescored [1] of 3",
      "paper 2 rescored [2] of 2",
      "paper 3 question_replaced [1] of 0",
    ]
    expect chief().get("/papers/1").json_at("booklet") == booklet
    expect chief().get("/papers/3").text_at("booklet.questions.0.choices.1.text") == "Nizza"
    expect key_letters(3) == "AA"

    last = new_question(["Lyon", "Nizza", "Paris"], 1)
    expect apply(merge(survivor, last)).json_at("correction.change.pairing") == "[2,3,1]"
    expect report_lines(apply(rekey(last, 3))) == rekeyed_report
    expect chief().get("/scripts/3").text_at("answers.0.picked.text") == "Nice"

    _ = apply(withdraw(last))
    expect history(1) == ["1/2 B", "1/2 B", "1/2 B", "2/2 A", "1/1 A"]
  })
}

test "a paper that had both duplicates keeps both if it was taken, and otherwise one" {
  with_server(() => {
    (duplicate, survivor) = (new_question(["no", "yes"], 2), new_question(["yes", "no"], 1))
    both: List<(Int, List<Int>)> = [(duplicate, [1, 2]), (survivor, [1, 2])]
    _ = load(sat_paper(both), ["ann AB"])
    _ = new_paper(both)

    merged = report_lines(apply(merge(duplicate, survivor)))
    expect merged == ["paper 1 rescored [1] of 1", "paper 2 question_removed [1] of 0"]
    expect report_lines(apply(rekey(survivor, 2)))
      == ["paper 1 rescored [1, 2] of 1", "ann 0/2 U -> 2/2 A", "paper 2 rekeyed [1] of 0"]
  })
}

test "a merge is refused unless the choices pair up and the keys agree" {
  with_server(() => {
    survivor = new_question(capital, 1)
    expect_conflict(apply(merge(new_question(["Paris", "Lyon"], 1), survivor)), "unpaired")

    reworded = new_question(["Lione", "Parigi", "Nizza"], 2)
    expect_conflict(apply(merge(reworded, survivor)), "unpaired")
    expect_conflict(apply(merge(reworded, survivor, [2, 1, 2])), "unpaired")
    expect_conflict(apply(merge(reworded, survivor, [1, 2, 3])), "keys_disagree")
    expect apply(merge(survivor, survivor)).status() == 400
    expect chief().get("/corrections").int_at("items.size") == 0
  })
}

test "a merged question can't be corrected or set again, and its survivor can't be reworded" {
  with_server(() => {
    (duplicate, survivor) = (new_question(capital, 1), new_question(capital, 1))
    expect apply(merge(duplicate, survivor)).status() == 201
    for body in [rekey(duplicate, 2), withdraw(duplicate), merge(survivor, duplicate)] {
      expect_conflict(apply(body), "merged")
    }

    expect chief().post("/papers", board.paper_body([(duplicate, [1, 2, 3])])).status() == 400
    expect chief().put("/questions/{survivor}", board.question_body(capital, 2)).status() == 409
  })
}

test "a merge can't turn Lyon into Nice by way of a translation" {
  with_server(() => {
    (french, italian) = (new_question(capital, 1), new_question(["Parigi", "Lione", "Nizza"], 1))
    expect apply(previewed(merge(french, italian, [1, 2, 3]))).status() == 201

    again = new_question(capital, 1)
    (duplicate, survivor) = each((italian, again), (again, italian))
    expect apply(merge(duplicate, survivor, [1, 3, 2])).status() == 409
    expect apply(previewed(merge(duplicate, survivor, [1, 2, 3]))).status() == 201
  })
}
