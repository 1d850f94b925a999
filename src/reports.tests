import keys
import server/scenarios
import ./board {
  apply, capital, chief, load, new_paper, new_question, paper_body, rekey, sat_paper, with_server,
  withdraw,
}

with scenarios, Keys, keys.KeyChecks = board.fake_keys()

test "a report reads the same after later scripts, edits and corrections" {
  with_server(() => {
    (city, other) = (new_question(capital, 2), new_question(["yes", "no"], 1))
    past = sat_paper([(city, [3, 1, 2])])
    future = new_paper([(other, [1, 2]), (city, [1, 2, 3])])
    _ = load(past, ["ann B", "bo C", "cy A"])
    first = apply(rekey(city, 1))
    expect first.int_at("papers.0.grade_moves.size") == 2

    _ = load(past, ["di B"])
    _ = chief().put("/papers/{future}", paper_body([(other, [2, 1])]).replace("Geography", "Logic"))
    second = apply(withdraw(city))
    expect chief().get("/corrections/1").body == first.body
    expect chief().get("/corrections/2").body == second.body
    expect chief().get("/corrections/3").status() == 404

    expect chief().get("/corrections?question_id={city}").text_at("items.1.change.kind")
      == "withdraw"
    expect chief().get("/corrections?question_id={other}").int_at("items.size") == 0
  })
}
