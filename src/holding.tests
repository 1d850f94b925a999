// Corrections to a paper whose results have been published.
import keys
import server/scenarios
import ./board {
  apply, chief, history, load, pending, publish, rekey, report_lines, result_lines, results,
  with_server, withdraw,
}

with scenarios, Keys, keys.KeyChecks = board.fake_keys()

// The class's paper is paper 1, and ann, bo and cy have scripts 1 to 3.
fn after_publishing(scene: fn()) {
  with_server(() => {
    expect publish(board.loaded_class_paper()).status() == 201
    scene()
  })
}

// Returns the report, which has to read the same in a preview and once it's stored.
fn correct(body: Str) -> scenarios.Reply {
  (preview, made) = (chief().post("/corrections/preview", body), apply(body))
  expect preview.json_at("papers") == made.json_at("papers")
  expect chief().get("/corrections/{made.int_at("correction.id")}").body == made.body
  made
}

fn rekey_and_merge() -> List<scenarios.Reply> {
  rekeyed = correct(rekey(1, 2))
  edition = board.results_edition(1)
  merged = correct(board.merge(4, board.new_question(["yes", "no"], 1)))
  expect board.results_edition(1) == edition
  [rekeyed, merged]
}

test "a correction holds the published grades that it would lower, and raises the others" {
  after_publishing(() => {
    reports = rekey_and_merge()
    expect report_lines(reports[0])
      == ["paper 1 rescored [1] of 3, 2 held", "cy 1/4 fail -> 2/4 pass"]
    expect report_lines(reports[1]) == ["paper 1 rescored [4] of 3, 2 held"]

    ann = board.hire("sam", :scorer).get("/scripts/1")
    expect ann.json_at("history.0.mark") == `{"marks":3,"out_of":4,"grade":"merit"}`
    expect ann.json_at("history.1.mark")
      == `{"marks":2,"out_of":4,"grade":"merit","earned_grade":"pass"}`
    expect results(1) == ["ann 2/4 merit (pass)", "bo 1/4 pass (fail)", "cy 2/4 pass"]
    expect pending(1) == ["cy fail -> pass"]
  })
}

test "an improved grade that hasn't been published can fall again" {
  after_publishing(() => {
    _ = rekey_and_merge()
    expect report_lines(correct(rekey(1, 1)))
      == ["paper 1 rescored [1] of 3, 0 held", "cy 2/4 pass -> 1/4 fail"]
    expect results(1) == ["ann 3/4 merit", "bo 2/4 pass", "cy 1/4 fail"] and pending(1).is_empty()
  })
}

test "an improved grade is held once it's published too, and earlier records read as they did" {
  after_publishing(() => {
    first = chief().get("/publications/1")
    reports = rekey_and_merge()
    expect result_lines(publish(1)) == ["cy fail -> pass"]
    expect report_lines(correct(rekey(1, 1))) == ["paper 1 rescored [1] of 3, 1 held"]
    expect results(1) == ["ann 3/4 merit", "bo 2/4 pass", "cy 1/4 pass (fail)"]

    expect chief().get("/papers/1/publications").int_at("items.size") == 2
    expect chief().get("/publications/1").body == first.body
    expect result_lines(first).has("cy none -> fail")
    for at, report in reports {
      expect chief().get("/corrections/{at + 1}").body == report.body
    }
  })
}

test "published grades outlast the withdrawal of every question" {
  after_publishing(() => {
    reports = [2, 4, 1, 3].map(question => correct(withdraw(question)))
    expect reports.map(report => report_lines(report)) == [
      ["paper 1 rescored [2] of 3, 1 held"],
      ["paper 1 rescored [4] of 3, 0 held", "bo 2/3 pass -> 2/2 merit"],
      ["paper 1 rescored [1] of 3, 0 held"],
      ["paper 1 rescored [3] of 3, 3 held", "bo 1/1 merit -> 0/0 pass (none)"],
    ]
    expect reports[3].json_at("papers.0.grade_moves.0.after")
      == `{"marks":0,"out_of":0,"grade":"pass","earned_grade":null}`

    expect load(1, ["di AABB"]).json_at("scripts.0.mark") == `{"marks":0,"out_of":0,"grade":null}`
    expect results(1)
      == ["ann 0/0 merit (none)", "bo 0/0 pass (none)", "cy 0/0 fail (none)", "di 0/0 none"]
    expect pending(1).is_empty()
  })
}

test "a late script isn't protected until it's published" {
  after_publishing(() => {
    _ = load(1, ["di AABB"])
    expect chief().get("/scripts/4").json_at("published_grade") == "null"
    expect report_lines(correct(withdraw(1)))
      == ["paper 1 rescored [1] of 4, 2 held", "di 2/4 pass -> 1/3 fail"]
    expect pending(1) == ["di none -> fail"]
  })
}

test "a report shows what was earned when a grade rises from being held" {
  after_publishing(() => {
    _ = load(1, ["di ABBA"])
    _ = publish(1)
    for body in [withdraw(2), withdraw(3), rekey(4, 2), rekey(1, 2)] { _ = correct(body) }
    expect history(4) == ["2/4 pass", "2/3 pass", "2/2 merit", "1/2 pass", "0/2 pass (fail)"]
    _ = correct(withdraw(1))
    expect report_lines(correct(rekey(4, 1))).has("di 0/1 pass (fail) -> 1/1 merit")
  })
}

test "only a paper that has been published has a count of held grades" {
  after_publishing(() => {
    _ = load(board.sat_paper([(1, [1, 2])]), ["ann A"])
    _ = board.new_paper([(1, [2, 1])])
    report = correct(rekey(1, 2))
    expect report.int_at("papers.0.held") == 2
    for at in [1, 2] { expect not report.json_at("papers.{at}").contains("held") }
    expect results(2) == ["ann 0/1 U"]
  })
}
