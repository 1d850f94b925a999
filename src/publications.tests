import keys
import server/scenarios
import ./board {
  apply, chief, loaded_class_paper, expect_conflict, hire, load, pending, publish, publish_with,
  rekey, result_lines, results_edition, with_server,
}

with scenarios, Keys, keys.KeyChecks = board.fake_keys()

test "the pending results are published once, and no mark is changed or added" {
  with_server(() => {
    paper = loaded_class_paper()
    listed = chief().get("/papers/{paper}/pending")
    expect result_lines(listed) == ["ann none -> merit", "bo none -> pass", "cy none -> fail"]
    expect listed.json_at("results.0")
      == `{"script_id":1,"candidate":"ann","previous_grade":null,"grade":"merit"}`
    expect chief().post("/papers/{paper}/publish", `{}`).status() == 400

    edition = listed.text_at("results_edition")
    made = publish_with(paper, edition)
    expect made.status() == 201 and made.json_at("results") == listed.json_at("results")
    expect ["id", "paper_id", "made_by"].map(name => made.int_at(name)) == [1, paper, 1]
    expect chief().get("/publications/1").body == made.body
    expect_conflict(publish_with(paper, edition), "stale_results")

    expect pending(paper).is_empty()
    expect_conflict(publish(paper), "nothing_to_publish")
    ann = hire("sam", :scorer).get("/scripts/1")
    expect ann.text_at("published_grade") == "merit" and board.history(1) == ["3/4 merit"]
  })
}

test "only an open paper has results to publish" {
  with_server(() => {
    paper = board.future_example_paper()
    for code in ["not_taken", "not_open"] {
      expect_conflict(chief().get("/papers/{paper}/pending"), code)
      expect_conflict(publish_with(paper, "any"), code)
      expect chief().get("/papers/{paper}/publications").int_at("items.size") == 0
      if code == "not_taken" { board.take_paper(paper) }
    }

    for path in ["/papers/9/pending", "/papers/9/publications", "/publications/1"] {
      expect chief().get(path).status() == 404
    }

    expect publish_with(9, "any").status() == 404
  })
}

test "results that a load or a correction has changed have to be confirmed again" {
  with_server(() => {
    paper = loaded_class_paper()
    first = results_edition(paper)
    _ = load(paper, ["di AABB"])
    expect_conflict(publish_with(paper, first), "stale_results")
    expect chief().get("/papers/{paper}/publications").int_at("items.size") == 0

    second = results_edition(paper)
    report = apply(rekey(1, 2))
    expect report.int_at("papers.0.grade_moves.size") == 4
    expect_conflict(publish_with(paper, second), "stale_results")
    expect result_lines(publish(paper))
      == ["ann none -> pass", "bo none -> fail", "cy none -> pass", "di none -> fail"]
    expect chief().get("/corrections/1").body == report.body and not report.contains("held")
  })
}

test "a paper's publications are listed oldest first, a page at a time, and without results" {
  with_server(() => {
    (paper, other) = (loaded_class_paper(), board.sat_paper([(1, [2, 1])]))
    first = publish(paper)
    _ = load(other, ["ed B"])
    _ = publish(other)
    _ = load(paper, ["di AABB"])
    edition = board.confirmation(results_edition(paper))
    expect result_lines(hire("jo", :chief).post("/papers/{paper}/publish", edition))
      == ["di none -> pass"]

    page = chief().get("/papers/{paper}/publications?limit=1")
    expect page.int_at("items.size") == 1 and page.int_at("items.0.id") == 1
    expect page.text_at("items.0.made_at") == first.text_at("made_at")
    expect not page.contains("results")

    rest = chief().get("/papers/{paper}/publications?after={page.text_at("next")}")
    expect rest.int_at("items.size") == 1 and rest.int_at("items.0.id") == 3
    expect rest.int_at("items.0.made_by") == 2
  })
}

test "a scorer sees each script's last published grade" {
  with_server(() => {
    (paper, sam) = (loaded_class_paper(), hire("sam", :scorer))
    _ = publish(paper)
    _ = load(paper, ["di AABB"])
    _ = apply(rekey(1, 2))
    expect sam.get("/scripts/3").text_at("published_grade") == "fail"
    expect sam.get("/scripts/4").json_at("published_grade") == "null"
    expect not sam.get("/scripts/4").json_at("history.0").contains("correction_id")

    listed = sam.get("/papers/{paper}/scripts")
    expect [0, 1, 2, 3].map(at => listed.json_at("items.{at}.published_grade"))
      == [`"merit"`, `"pass"`, `"fail"`, "null"]

    _ = publish(paper)
    expect sam.get("/scripts/3").text_at("published_grade") == "pass"
    expect sam.get("/papers/{paper}/scripts?candidate=cy").text_at("items.0.published_grade")
      == "pass"
  })
}
