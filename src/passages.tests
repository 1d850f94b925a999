import keys
import server/scenarios { anonymous }
import ./board { chief, hire, passage_body, with_server }

with scenarios, Keys, keys.KeyChecks = board.fake_keys()

test "an author adds a passage, and a scorer can't" {
  with_server(() => {
    expect hire("ann", :author).post("/passages", passage_body()).text_at("title") == "Tides"
    expect hire("sam", :scorer).post("/passages", passage_body()).status() == 403
    expect anonymous().post("/passages", passage_body()).status() == 401
    expect chief().post("/passages", passage_body(title: " ")).status() == 400
  })
}

test "an author edits a passage, and finds it again" {
  with_server(() => {
    ann = hire("ann", :author)
    id = ann.post("/passages", passage_body("The mon")).int_at("id")
    expect ann.put("/passages/{id}", passage_body()).status() == 200
    expect ann.get("/passages/{id}").text_at("text") == "The moon"
    expect ann.get("/passages").text_at("items.0.text") == "The moon"
    expect ann.put("/passages/99", passage_body()).status() == 404
  })
}
