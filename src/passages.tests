import keys
import server/scenarios { anonymous }
import ./board { chief, hire, passage_body, with_server }

with scenarios, Keys, keys.KeyChecks = board.fake_keys()

test "an author adds a passage, and a scorer can't" {
  with_server(() => {
    expect hire("ann", :author).post("/passages", passage_body()).text_at("title") == "Tides"
    expect hire("sam", :scorer).post("/passages", passage_body()).status() == 403
    expect anonymous().post("/passages", passage_body()).status() == 401
    expect chief().post("/passages", passage_body(title: " ")).status() == 400
  })
}

test "an author edits a passage, and finds it again" {
  with_server(() => {
    ann = hire("ann", :author)
    id = ann.post("/passages", passage_body("The mon")).int_at("id")
    expect ann.put("/passages/{id}", passage_body()).status() == 200
    expect ann.get("/passages/{id}").text_at("text") == "The moon"
    expect ann.get("/passages").text_at("items.0.text") == "The moon"
    expect ann.put("/passages/99", passage_body()).status() == 404
  })
}

test "a passage's title and a paper's have 1 to 200 bytes, and aren't blank" {
  with_server(() => {
    board.loaded_capital_paper()
    longest = "\u{e9}".repeat(100)
    title = each(longest, longest + "a", Text(" "))
    for reply in [
      chief().post("/passages", passage_body(title: title)),
      chief().post("/papers", board.paper_body([(1, [1, 2, 3])]).replace("Geography", title)),
    ] {
      if title == longest {
        expect reply.status() == 201
      } else {
        expect reply.status() == 400 and reply.text_at("field") == "title"
      }
    }
  })
}
