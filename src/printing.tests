import keys
import server/scenarios
import ./board {
  capital, chief, expect_conflict, hire, new_paper, new_passage, new_question, paper_body,
  passage_body, question_body, sat_paper, take_with, with_server,
}

with scenarios, Keys, keys.KeyChecks = board.fake_keys()

test "a paper prints its choices in its own order, and no keys" {
  with_server(() => {
    paper = new_paper([(new_question(capital, 1), [3, 1, 2])])
    printed = chief().get("/papers/{paper}")
    expect printed.json_at("booklet.questions.0.choices.0") == `{"letter":"A","text":"Nice"}`
    expect printed.json_at("booklet.questions.0.choices.1") == `{"letter":"B","text":"Paris"}`
    expect not printed.body.contains("key")
    expect hire("sam", :scorer).get("/papers/{paper}").status() == 404
  })
}

test "a shared passage is printed once, and an edit to it makes a new edition" {
  with_server(() => {
    _ = new_passage("The mon")
    body = question_body(["yes", "no"], 1, passage: 1)
    paper =
      new_paper(List.filled_by(2, _ => (chief().post("/questions", body).int_at("id"), [2, 1])))
    before = chief().get("/papers/{paper}")
    expect before.int_at("booklet.passages.size") == 1

    _ = chief().put("/passages/1", passage_body())
    after = chief().get("/papers/{paper}")
    expect after.text_at("booklet.passages.0.text") == "The moon"
    expect after.text_at("edition") != before.text_at("edition")

    _ = chief().put("/papers/{paper}", paper_body([(new_question(capital, 1), [1, 2, 3])]))
    expect chief().get("/papers/{paper}").int_at("booklet.passages.size") == 0
  })
}

test "a paper can't be taken in an edition that's out of date" {
  with_server(() => {
    question = new_question(capital, 1)
    paper = new_paper([(question, [3, 1, 2])])
    stale = board.approval(paper)
    _ = chief().put("/questions/{question}", question_body(["Lyon", "Paris", "Nice"], 2))
    expect_conflict(take_with(paper, stale), "stale_edition")
    expect take_with(paper, board.approval(paper)).status() == 204
    expect_conflict(take_with(paper, board.approval(paper)), "taken")
  })
}

test "nothing that was printed on a taken paper can be edited" {
  with_server(() => {
    passage = passage_body()
    body = question_body(["yes", "no"], 1, passage: 1)
    _ = chief().post("/passages", passage)
    question = chief().post("/questions", body).int_at("id")
    paper = sat_paper([(question, [2, 1])])

    expect_conflict(chief().put("/passages/1", passage), "locked")
    expect_conflict(chief().put("/questions/{question}", body), "locked")
    expect_conflict(chief().put("/papers/{paper}", paper_body([(question, [1, 2])])), "taken")
    expect hire("sam", :scorer).get("/papers/{paper}").body == chief().get("/papers/{paper}").body
  })
}

test "a scorer can't read a paper, or have it marked, just because it has been taken" {
  with_server(() => {
    (paper, sam) = (board.future_example_paper(), hire("sam", :scorer))
    board.take_paper(paper)
    expect sam.get("/papers").int_at("items.size") == 0
    expect sam.get("/papers/{paper}").status() == 404
    expect sam.get("/papers/{paper}/scripts").status() == 404
    expect sam.post("/papers/{paper}/scripts", board.batch(["ann BB"])).status() == 404
  })
}

test "only the chief examiner opens a paper, just once, and scorers can then load its scripts" {
  with_server(() => {
    (paper, sam) = (board.future_example_paper(), hire("sam", :scorer))
    board.take_paper(paper)
    early = board.load(paper, ["ann BB"])
    expect_conflict(early, "not_open")
    for client in [sam, hire("al", :author)] {
      expect client.post("/papers/{paper}/open", "").status() == 403
    }

    expect chief().get("/papers/{paper}").json_at("is_open") == "false"
    expect chief().get("/papers/{paper}/scheme").json_at("paper.is_open") == "false"
    expect board.open(paper).status() == 204
    again = board.open(paper)
    expect_conflict(again, "already_open")

    expect sam.get("/papers").json_at("items.0.is_open") == "true"
    expect sam.get("/papers/{paper}").json_at("is_open") == "true"
    expect sam.post("/papers/{paper}/scripts", board.batch(["ann BB"])).status() == 201
    expect board.results(paper) == ["ann 1/2 pass"]
  })
}

test "a paper is opened only after it's taken, and a withdrawal in between keeps its numbers" {
  with_server(() => {
    (paper, sam) = (board.future_example_paper(), hire("sam", :scorer))
    early = board.open(paper)
    expect_conflict(early, "not_taken")

    board.take_paper(paper)
    expect board.report_lines(board.apply(board.withdraw(1))) == ["paper 1 rescored [1] of 0"]
    expect sam.get("/papers/{paper}").status() == 404

    expect board.open(paper).status() == 204
    printed = sam.get("/papers/{paper}")
    expect [0, 1].map(at => printed.int_at("booklet.questions.{at}.number")) == [1, 2]
    expect board.load(paper, ["ann BB"]).status() == 201
    expect board.results(paper) == ["ann 0/1 fail"]
  })
}
