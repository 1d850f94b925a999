// Corrections that overlap with other people's work, or that are cut off.
import keys
import tasks
import server/scenarios
import server/test_db
import ./board {
  apply, capital, chief, expect_conflict, history, load, merge, new_question, passage_body,
  question_body, rekey, results, sat_paper, with_server, withdraw,
}

with scenarios, Keys, keys.KeyChecks = board.fake_keys()

type Request = concurrent fn() -> scenarios.Reply

// Sends both at once, and returns their statuses. Each way has its own test, since one that can
// reach `simulate` would run every head start in many orders.
type Race = fn(Request, Request) -> List<Int>

fn with_each_head_start(first: Request, second: Request) -> List<Int> {
  board.overlap(first, second).map(reply => reply.status())
}

fn in_simulated_orders(first: Request, second: Request) -> List<Int> {
  simulate(only: [], () => tasks.map_index(2, i => if i == 0 {
    first().status()
  } else {
    second().status()
  }))
}

fn load_during_correction(race: Race) {
  with_server(() => {
    paper = sat_paper([(new_question(capital, 2), [3, 1, 2])])
    expect race(() => load(paper, ["ann B"]), () => apply(rekey(1, 1))) == [201, 201]
    expect results(paper) == ["ann 1/1 A"]

    // She's in the report exactly if she had been given the wrong grade.
    id = chief().get("/corrections").int_at("items.0.id")
    listed = chief().get("/corrections/{id}").int_at("papers.0.grade_moves.size")
    script = chief().get("/papers/{paper}/scripts").int_at("items.0.id")
    expect history(script) == if listed == 1 { ["0/1 U", "1/1 A"] } else { ["1/1 A"] }
  })
}

test "a script that's loaded during a correction ends up marked by the new key" {
  load_during_correction(in_simulated_orders)
}

test "a load and a correction can overlap by any amount" {
  load_during_correction(with_each_head_start)
}

fn correct_twice_at_once(race: Race) {
  with_server(() => {
    paper =
      sat_paper([(new_question(capital, 2), [3, 1, 2]), (new_question(capital, 2), [1, 2, 3])])
    _ = load(paper, ["ann BA"])
    expect race(() => apply(rekey(1, 1)), () => apply(rekey(2, 1))) == [201, 201]
    expect history(1) == ["0/2 U", "1/2 B", "2/2 A"]
  })
}

test "two corrections to one paper at once both count" {
  correct_twice_at_once(in_simulated_orders)
}

test "two corrections can overlap by any amount" { correct_twice_at_once(with_each_head_start) }

fn take_during_withdrawal(race: Race) {
  with_server(() => {
    paper = board.new_paper(List.filled_by(2, _ => (new_question(capital, 1), [1, 2, 3])))
    approved = board.approval(paper)
    statuses = race(() => board.take_with(paper, approved), () => apply(withdraw(1)))
    questions = chief().get("/papers/{paper}").int_at("booklet.questions.size")
    expect (statuses == [204, 201] and questions == 2)
      or (statuses == [409, 201] and questions == 1)
  })
}

test "a paper that's taken during a withdrawal is either refused or keeps its numbers" {
  take_during_withdrawal(in_simulated_orders)
}

test "taking a paper and a withdrawal can overlap by any amount" {
  take_during_withdrawal(with_each_head_start)
}

fn write_during_withdrawal(race: Race) {
  with_server(() => {
    body = board.paper_body([(new_question(capital, 1), [1, 2, 3])])
    statuses = race(() => chief().post("/papers", body), () => apply(withdraw(1)))
    expect statuses == [201, 201] or statuses == [400, 201]
    expect test_db.rows("select 1 from item").is_empty()
  })
}

test "a paper that's written during a withdrawal doesn't keep the question" {
  write_during_withdrawal(in_simulated_orders)
}

test "writing a paper and a withdrawal can overlap by any amount" {
  write_during_withdrawal(with_each_head_start)
}

fn merge_both_ways_at_once(race: Race) {
  with_server(() => {
    for _ in 0..2 { _ = new_question(capital, 1) }
    expect race(() => apply(merge(1, 2)), () => apply(merge(2, 1))).sorted() == [201, 409]
  })
}

test "two questions can't be merged into each other at once" {
  merge_both_ways_at_once(in_simulated_orders)
}

test "two opposite merges can overlap by any amount" {
  merge_both_ways_at_once(with_each_head_start)
}

// Sends an author's edit while the paper that it would change is being taken.
fn edit_while_taking(path: Str, edited: Str) {
  with_server(() => {
    ann = board.hire("ann", :author)
    _ = ann.post("/passages", passage_body())
    _ = ann.post("/questions", question_body(["a", "b"], 1, passage: 1))
    paper = board.new_paper([(1, [2, 1])])
    (handed_out, approved) = (chief().get("/papers/{paper}"), board.approval(paper))

    replies = board.overlap(() => board.take_with(paper, approved), () => ann.put(path, edited))

    now = chief().get("/papers/{paper}")
    is_taken = now.json_at("is_taken") == "true"
    expect (now.json_at("booklet") == handed_out.json_at("booklet")) == is_taken
    expect replies.map(reply => reply.status()) == if is_taken { [204, 409] } else { [409, 200] }
  })
}

test "a question's edit and the taking of its paper never both succeed" {
  edit_while_taking("/questions/1", question_body(["b", "a"], 2, passage: 1))
}

test "a passage's edit and the taking of its paper never both succeed" {
  edit_while_taking("/passages/1", passage_body("The sun"))
}

test "a paper's edit and its taking never both succeed" {
  edit_while_taking("/papers/1", board.paper_body([(1, [1, 2])]))
}

test "a paper is never taken with a pass mark or a key that an author is changing" {
  with_server(() => {
    paper = board.future_example_paper()
    approved = board.approval(paper)
    (path, edited) =
      each(("/papers/1", board.example_body(5)), ("/questions/1", question_body(capital, 2)))
    replies = board.overlap(() => board.take_with(paper, approved), () => chief().put(path, edited))

    scheme = chief().get("/papers/{paper}/scheme")
    is_taken = scheme.json_at("paper.is_taken") == "true"
    expect (scheme.int_at("paper.boundaries.0.percent") == 50 and board.key_letters(paper) == "BA")
      == is_taken
    expect replies.map(reply => reply.status()) == if is_taken { [204, 409] } else { [409, 200] }
  })
}

test "a paper that's opened twice at once is opened by just one of them" {
  with_server(() => {
    paper = board.future_example_paper()
    board.take_paper(paper)
    replies = board.overlap(() => board.open(paper), () => board.open(paper))
    expect replies.map(reply => reply.status()).sorted() == [204, 409]
    expect replies.any(reply => reply.contains("already_open"))
  })
}

test "a merge never pairs up choices that an author is changing" {
  with_server(() => {
    for _ in 0..2 { _ = new_question(capital, 1) }
    replies = board.overlap(
      () => apply(merge(1, 2)),
      () => chief().put("/questions/2", question_body(["Paris", "Nice", "Lyon"], 1)),
    )

    is_edited = chief().get("/questions/2").text_at("choices.1") == "Nice"
    expect replies.map(reply => reply.status()) == if is_edited { [201, 200] } else { [201, 409] }
    expect chief().get("/questions/1").json_at("pairing")
      == if is_edited { "[1,3,2]" } else { "[1,2,3]" }
  })
}

test "a given pairing and an edit of the choices that it pairs never both succeed" {
  with_server(() => {
    for choices in [capital, ["Parigi", "Lione", "Nizza"]] { _ = new_question(choices, 1) }
    confirmed = board.previewed(merge(1, 2, [1, 2, 3]))
    replies = board.overlap(
      () => apply(confirmed),
      () => chief().put("/questions/2", question_body(["Parigi", "Nizza", "Lione"], 1)),
    )

    is_edited = chief().get("/questions/2").text_at("choices.1") == "Nizza"
    expect replies.map(reply => reply.status()) == if is_edited { [409, 200] } else { [201, 409] }
  })
}

test "a preview sees all of a correction that's made while it runs, or none of it" {
  with_server(() => {
    items = List.filled_by(2, _ => (new_question(capital, 2), List.filled_by(3, at => at + 1)))
    for sheet in ["ann AA", "bo BA"] { _ = load(sat_paper(items), [sheet]) }
    replies = board.overlap(
      () => chief().post("/corrections/preview", rekey(2, 1)),
      () => apply(rekey(1, 1)),
    )

    moves = board.report_lines(replies[0]).filter(line => not line.starts_with("paper"))
    expect moves == ["ann 0/2 U -> 1/2 B", "bo 1/2 B -> 2/2 A"]
      or moves == ["ann 1/2 B -> 2/2 A", "bo 0/2 U -> 1/2 B"]
    expect replies[1].status() == 201
    expect history(1) == ["0/2 U", "1/2 B"] and history(2) == ["1/2 B", "0/2 U"]
  })
}

test "whatever fails, a correction is made in full or not at all, and a retry makes it once" {
  set_time_limit(5m)
  with_server(() => {
    question = new_question(capital, 2)
    for _ in 0..2 { _ = load(sat_paper([(question, [3, 1, 2])]), ["ann B"]) }
    retrying = chief().with_header("idempotency-key", "appeal-1")

    _ = simulate(() => retrying.post("/corrections", rekey(question, 1)))
    is_made = chief().get("/questions/{question}").int_at("key") == 1
    for paper in [1, 2] {
      expect results(paper) == [if is_made { "ann 1/1 A" } else { "ann 0/1 U" }]
    }

    expect retrying.post("/corrections", rekey(question, 1)).status() == 201
    for script in [1, 2] { expect history(script) == ["0/1 U", "1/1 A"] }
  })
}

fn publish_during_correction(race: Race) {
  with_server(() => {
    paper = board.loaded_class_paper()
    confirmed = board.results_edition(paper)
    statuses = race(() => board.publish_with(paper, confirmed), () => apply(rekey(1, 2)))

    id = chief().get("/corrections").int_at("items.0.id")
    heading = board.report_lines(chief().get("/corrections/{id}"))[0]
    if statuses[0] == 201 {
      expect statuses == [201, 201] and heading == "paper 1 rescored [1] of 3, 2 held"
      expect results(paper) == ["ann 2/4 merit (pass)", "bo 1/4 pass (fail)", "cy 2/4 pass"]
      expect board.pending(paper) == ["cy fail -> pass"]
    } else {
      expect statuses == [409, 201] and heading == "paper 1 rescored [1] of 3"
      expect results(paper) == ["ann 2/4 pass", "bo 1/4 fail", "cy 2/4 pass"]
      expect board.pending(paper) == ["ann none -> pass", "bo none -> fail", "cy none -> pass"]
    }
  })
}

test "results that are published during a correction are either held or refused" {
  publish_during_correction(in_simulated_orders)
}

test "a publication and a correction can overlap by any amount" {
  publish_during_correction(with_each_head_start)
}

test "a publication never includes a script that's loaded while it runs" {
  with_server(() => {
    paper = board.loaded_class_paper()
    confirmed = board.results_edition(paper)
    replies =
      board.overlap(() => board.publish_with(paper, confirmed), () => load(paper, ["di AABB"]))

    expect replies[1].status() == 201
    if replies[0].status() == 201 {
      expect board.result_lines(replies[0]).size == 3
        and board.pending(paper) == ["di none -> pass"]
    } else {
      expect replies[0].text_at("code") == "stale_results" and board.pending(paper).size == 4
    }
  })
}

test "results that are published twice at once are published by just one of them" {
  with_server(() => {
    paper = board.loaded_class_paper()
    confirmed = board.results_edition(paper)
    replies = board.overlap(
      () => board.publish_with(paper, confirmed),
      () => board.publish_with(paper, confirmed),
    )

    expect replies.map(reply => reply.status()).sorted() == [201, 409]
    expect replies.any(reply => reply.contains("stale_results"))
    expect chief().get("/papers/{paper}/publications").int_at("items.size") == 1
  })
}

test "a preview sees all of a publication that's made while it runs, or none of it" {
  with_server(() => {
    paper = board.loaded_class_paper()
    confirmed = board.results_edition(paper)
    replies = board.overlap(
      () => chief().post("/corrections/preview", withdraw(1)),
      () => board.publish_with(paper, confirmed),
    )

    lines = board.report_lines(replies[0])
    expect replies[1].status() == 201
    expect lines == ["paper 1 rescored [1] of 3, 2 held"]
      or lines
        == ["paper 1 rescored [1] of 3", "ann 3/4 merit -> 2/3 pass", "bo 2/4 pass -> 1/3 fail"]
  })
}

test "whatever fails, a publication is made in full or not at all, and a retry makes it once" {
  set_time_limit(5m)
  with_server(() => {
    paper = board.loaded_class_paper()
    (listed, body) = (board.pending(paper), board.confirmation(board.results_edition(paper)))
    retrying = chief().with_header("idempotency-key", "results-day")

    _ = simulate(() => retrying.post("/papers/{paper}/publish", body))
    is_made = chief().get("/papers/{paper}/publications").int_at("items.size") == 1
    expect board.pending(paper) == if is_made { [] } else { listed }

    again = retrying.post("/papers/{paper}/publish", body)
    expect again.status() == 201 and board.result_lines(again) == listed
    expect chief().get("/papers/{paper}/publications").int_at("items.size") == 1
  })
}

test "a renaming and a correction can overlap by any amount" {
  with_server(() => {
    paper = board.loaded_class_paper()
    replies = board.overlap(() => board.rename(1, "anne"), () => apply(rekey(1, 2)))

    // The report has her new name exactly if she was renamed before she had its marks.
    name = if replies[0].int_at("history.size") == 1 { "anne" } else { "ann" }
    expect board.report_lines(replies[1])[1] == "{name} 3/4 merit -> 2/4 pass"
    expect chief().get("/corrections/1").body == replies[1].body
    expect results(paper)[0] == "anne 2/4 pass"
  })
}

test "a publication never has a name that's given while it runs" {
  with_server(() => {
    paper = board.loaded_class_paper()
    confirmed = board.results_edition(paper)
    replies =
      board.overlap(() => board.publish_with(paper, confirmed), () => board.rename(1, "anne"))

    expect replies[1].status() == 200
    if replies[0].status() == 201 {
      expect board.result_lines(replies[0])[0] == "ann none -> merit"
      expect chief().get("/publications/1").body == replies[0].body
      expect board.pending(paper).is_empty()
    } else {
      expect_conflict(replies[0], "stale_results")
      expect board.pending(paper)[0] == "anne none -> merit"
    }
  })
}
