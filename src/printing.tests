import keys
import server/scenarios
import ./board { capital, chief, hire, new_paper, new_question, paper_body, with_server }

with scenarios, Keys, keys.KeyChecks = board.fake_keys()

test "a paper prints its choices in its own order, and no keys" {
  with_server(() => {
    paper = new_paper([(new_question(capital, 1), [3, 1, 2])])
    printed = chief().get("/papers/{paper}")
    expect printed.json_at("booklet.questions.0.choices.0") == `{"letter":"A","text":"Nice"}`
    expect printed.json_at("booklet.questions.0.choices.1") == `{"letter":"B","text":"Paris"}`
    expect not printed.body.contains("key")
    expect hire("sam", :scorer).get("/papers/{paper}").status() == 404
  })
}

test "a shared passage is printed once, and an edit to it makes a new edition" {
  with_server(() => {
    _ = chief().post("/passages", `{"title":"Tides","text":"The mon"}`)
    body = `{"stem":"Which?","choices":["yes","no"],"key":1,"passage_id":1}`
    paper =
      new_paper(List.filled_by(2, _ => (chief().post("/questions", body).int_at("id"), [2, 1])))
    before = chief().get("/papers/{paper}")
    expect before.int_at("booklet.passages.size") == 1

    _ = chief().put("/passages/1", `{"title":"Tides","text":"The moon"}`)
    after = chief().get("/papers/{paper}")
    expect after.text_at("booklet.passages.0.text") == "The moon"
    expect after.text_at("edition") != before.text_at("edition")

    _ = chief().put("/papers/{paper}", paper_body([(new_question(capital, 1), [1, 2, 3])]))
    expect chief().get("/papers/{paper}").int_at("booklet.passages.size") == 0
  })
}
