import keys
import server/scenarios
import ./board { expect_conflict, hire, passage_body, question_body, with_server }

with scenarios, Keys, keys.KeyChecks = board.fake_keys()

test "an author edits a passage, and finds it again" {
  with_server(() => {
    ann = hire("ann", :author)
    id = ann.post("/passages", passage_body("The mon")).int_at("id")
    expect ann.put("/passages/{id}", passage_body()).status() == 200
    expect ann.get("/passages/{id}").text_at("text") == "The moon"
    expect ann.get("/passages").text_at("items.0.text") == "The moon"
    expect ann.put("/passages/99", passage_body()).status() == 404
  })
}

test "a merge locks its survivor's passage, and a preview or a refused merge doesn't" {
  with_server(() => {
    board.loaded_capital_paper()
    al = hire("al", :author)
    _ = al.post("/passages", passage_body("The capital is Paris"))
    _ = al.post("/questions", question_body(board.capital, 1, passage: 1))

    expect board.preview(board.merge(1, 2)).status() == 200
    expect board.apply(board.merge(1, 2, [1, 3, 2])).status() == 409
    expect al.put("/passages/1", passage_body("It's Paris")).status() == 200

    expect board.apply(board.merge(1, 2)).status() == 201
    expect_conflict(al.put("/passages/1", passage_body("It's Lyon")), "locked")
    expect al.get("/passages/1").json_at("is_locked") == "true"
  })
}
