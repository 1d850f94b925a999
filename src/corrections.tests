import keys
import server/scenarios
import ./board {
  capital, chief, key_letters, load, new_paper, new_question, rekey, report_lines, results,
  taken_paper, with_server, withdraw,
}

with scenarios, Keys, keys.KeyChecks = board.fake_keys()

// Question 1 is wrongly keyed as Lyon. It's on two taken papers and on the future paper 3, in a
// different order on each. Paper 4 doesn't use it.
fn set_up() {
  (city, other) = (new_question(capital, 2), new_question(["yes", "no"], 1))
  _ = load(taken_paper([(city, [3, 1, 2]), (other, [1, 2])]), ["ann BA", "bo CA", "cy AB"])
  _ = load(taken_paper([(other, [2, 1]), (city, [1, 3, 2])]), ["di AA", "ed B-"])
  _ = new_paper([(city, [2, 3, 1]), (other, [1, 2])])
  _ = load(taken_paper([(other, [1, 2])]), ["fay A"])
}

const rekeyed_report: List<Text> = [
  "paper 1 rescored [1] of 3",
  "ann 1/2 B -> 2/2 A",
  "bo 2/2 A -> 1/2 B",
  "paper 2 rescored [2] of 2",
  "di 0/2 U -> 1/2 B",
  "paper 3 rekeyed [1] of 0",
]

const withdrawn_report: List<Text> = [
  "paper 1 rescored [1] of 3",
  "ann 1/2 B -> 1/1 A",
  "paper 2 rescored [2] of 2",
  "ed 1/2 B -> 1/1 A",
  "paper 3 question_removed [1] of 0",
]

test "a preview lists each paper and each grade that would move, and changes nothing" {
  with_server(() => {
    set_up()
    expect report_lines(chief().post("/corrections/preview", rekey(1, 1))) == rekeyed_report
    expect report_lines(chief().post("/corrections/preview", withdraw(1))) == withdrawn_report
    expect results(1) == ["ann 1/2 B", "bo 2/2 A", "cy 0/2 U"] and key_letters(3) == "AA"
  })
}

test "a new key has to be another of a real question's choices" {
  with_server(() => {
    question = new_question(capital, 2)
    expect chief().post("/corrections/preview", rekey(question, 2)).text_at("code") == "same_key"
    expect chief().post("/corrections/preview", rekey(question, 4)).text_at("field") == "key"
    expect chief().post("/corrections/preview", rekey(99, 1)).text_at("field") == "question_id"
  })
}
