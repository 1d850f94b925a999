import json
import keys
import server/scenarios
import ./board { capital, chief, hire, load, new_question, results, sat_paper, with_server }

with scenarios, Keys, keys.KeyChecks = board.fake_keys()

test "the same letter is a different choice on another paper" {
  with_server(() => {
    question = new_question(capital, 1)
    (first, second) = (sat_paper([(question, [3, 1, 2])]), sat_paper([(question, [1, 3, 2])]))
    expect load(first, ["ann B", "bo A", "cy -"]).status() == 201
    expect load(second, ["di B"]).text_at("scripts.0.mark.grade") == "U"
    expect results(first) == ["ann 1/1 A", "bo 0/1 U", "cy 0/1 U"]

    sam = hire("sam", :scorer)
    picked = [1, 3, 4].map(id => sam.get("/scripts/{id}").json_at("answers.0.picked"))
    expect picked[0] == `{"letter":"B","choice":1,"text":"Paris"}`
    expect picked[1] == "null"
    expect picked[2] == `{"letter":"B","choice":3,"text":"Nice"}`
    expect sam.get("/papers/{first}/scripts?candidate=bo").int_at("items.0.id") == 2
  })
}

test "a paper's scripts are listed a page at a time, of up to 1,000" {
  with_server(() => {
    board.loaded_capital_paper()
    expect load(1, ["cy A"]).status() == 201
    first = chief().get("/papers/1/scripts?limit=2")
    expect board.candidates_in(first) == ["ann", "bo"]

    rest = chief().get("/papers/1/scripts?limit=2&after={first.text_at("next")}")
    expect board.candidates_in(rest) == ["cy"]
    expect json.parse(rest.body).at("next").opt_text() is none

    expect chief().get("/papers/1/scripts?limit=1000").status() == 200
    expect chief().get("/papers/1/scripts?limit=1001").status() == 400
  })
}
