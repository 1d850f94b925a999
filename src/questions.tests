import keys
import server/scenarios
import ./board { capital, chief, hire, passage_body, question_body, with_server }

with scenarios, Keys, keys.KeyChecks = board.fake_keys()

test "an author edits a question, and finds it by its passage" {
  with_server(() => {
    ann = hire("ann", :author)
    _ = ann.post("/passages", passage_body("It has a capital."))
    _ = ann.post("/questions", question_body(["yes", "no"], 1))
    id = ann.post("/questions", question_body(capital, 1)).int_at("id")

    edited = question_body(["Lyon", "Paris"], 2, passage: 1)
    expect ann.put("/questions/{id}", edited).status() == 200
    expect ann.get("/questions/{id}").json_at("choices") == `["Lyon","Paris"]`
    expect ann.get("/questions").int_at("items.size") == 2

    found = ann.get("/questions?passage_id=1")
    expect found.int_at("items.size") == 1 and found.int_at("items.0.key") == 2
    expect ann.put("/questions/99", edited).status() == 404
  })
}

test "a question needs different choices, a key among them, and a real passage" {
  with_server(() => {
    for body in [
      question_body(["only"], 1),
      question_body(["same", "same"], 1),
      question_body(["yes", " "], 1),
      question_body(["yes", "no"], 0),
      question_body(["yes", "no"], 3),
      question_body(["yes", "no"], 1, passage: 7),
    ] {
      expect chief().post("/questions", body).status() == 400
    }
  })
}

test "a question that's withdrawn, merged or missing can't be set on a paper or merged into" {
  with_server(() => {
    board.loaded_capital_paper()
    expect board.apply(board.withdraw(board.new_question(capital, 1))).status() == 201
    expect board.apply(board.merge(board.new_question(capital, 1), 1)).status() == 201

    unusable: List<(Int, Text?, Text)> = [
      (2, "withdrawn", "That question was withdrawn."),
      (3, "merged", "That question was merged into question 1."),
      (99, none, "There's no such question."),
    ]
    for (question, conflict, reason) in unusable {
      paper = chief().post("/papers", board.paper_body([(1, [1, 2, 3]), (question, [1, 2, 3])]))
      expect paper.status() == 400 and paper.text_at("field") == "items[1]"
      expect paper.contains(reason) and not paper.contains(`"code"`)

      merge = board.apply(board.merge(1, question))
      if conflict is some(code) {
        board.expect_conflict(merge, code)
      } else {
        expect merge.status() == 400
      }

      expect merge.text_at("field") == "into" and merge.contains(reason)
    }
  })
}
