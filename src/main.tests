import server/scenarios { anonymous }
import ./board { chief, hire, passage_body, with_server }

with scenarios, Keys, KeyChecks = board.fake_keys()

test "only the chief examiner hands out tokens, and a new token ends the last one" {
  with_server(() => {
    ann = hire("ann", :author)
    expect ann.post("/passages", passage_body()).status() == 201
    expect ann.post("/accounts/2/token", "").status() == 403
    expect chief().post("/accounts/2/token", "").status() == 201
    expect ann.post("/passages", passage_body()).status() == 401
  })
}

test "an author adds a passage, and a scorer can't" {
  with_server(() => {
    expect hire("ann", :author).post("/passages", passage_body()).text_at("title") == "Tides"
    expect hire("sam", :scorer).post("/passages", passage_body()).status() == 403
    expect anonymous().post("/passages", passage_body()).status() == 401
    expect chief().post("/passages", passage_body(title: " ")).status() == 400
  })
}
