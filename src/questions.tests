import keys
import server/scenarios
import ./board { capital, chief, hire, passage_body, question_body, with_server }

with scenarios, Keys, keys.KeyChecks = board.fake_keys()

test "an author edits a question, and finds it by its passage" {
  with_server(() => {
    ann = hire("ann", :author)
    _ = ann.post("/passages", passage_body("It has a capital."))
    _ = ann.post("/questions", question_body(["yes", "no"], 1))
    id = ann.post("/questions", question_body(capital, 1)).int_at("id")

    edited = question_body(["Lyon", "Paris"], 2, passage: 1)
    expect ann.put("/questions/{id}", edited).status() == 200
    expect ann.get("/questions/{id}").json_at("choices") == `["Lyon","Paris"]`
    expect ann.get("/questions").int_at("items.size") == 2

    found = ann.get("/questions?passage_id=1")
    expect found.int_at("items.size") == 1 and found.int_at("items.0.key") == 2
    expect ann.put("/questions/99", edited).status() == 404
  })
}

test "a question needs different choices, a key among them, and a real passage" {
  with_server(() => {
    for body in [
      question_body(["only"], 1),
      question_body(["same", "same"], 1),
      question_body(["yes", " "], 1),
      question_body(["yes", "no"], 0),
      question_body(["yes", "no"], 3),
      question_body(["yes", "no"], 1, passage: 7),
    ] {
      expect chief().post("/questions", body).status() == 400
    }
  })
}
