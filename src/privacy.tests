// Each scene is played in two worlds that differ in one secret. The outsider then tries every
// route, and has to be sent the same bytes in both.
import keys
import server/scenarios { Reply, TestClient }
import server/two_worlds
import ./board {
  apply, capital, chief, hire, load, new_question, passage_body, sat_paper, with_server,
}

with scenarios, Keys, keys.KeyChecks = board.fake_keys()

// The paper has the question `reused`, and a new one with its own passage.
fn write_future_paper(topic: Str, reused: Int) -> Reply {
  _ = chief().post("/passages", passage_body("About {topic}", title: topic))
  body = `{"stem":"TOPIC?","choices":["TOPIC","no"],"key":1,"passage_id":1}`.replace("TOPIC", topic)
  paper =
    board.paper_body([(reused, [2, 3, 1]), (chief().post("/questions", body).int_at("id"), [2, 1])])
  chief().post("/papers", paper.replace("Geography", topic))
}

// A refusal could give away how many questions a paper has, or how many choices.
fn probe(scorer: TestClient, paper: Int) {
  for sheet in ["di A", "di A", "ed AA", "fay AC", "gus D"] {
    _ = scorer.post("/papers/{paper}/scripts", board.batch([sheet]))
  }

  _ = scorer.post("/papers/{paper}/publish", board.confirmation("any"))
  _ = scorer.put("/papers/{paper}", board.paper_body([(1, [1, 2, 3])]))
  _ = scorer.put("/questions/2", board.question_body(capital, 1))
  _ = scorer.put("/passages/1", passage_body())
}

test "a scorer can't tell that a future paper has been written" {
  set_time_limit(5m)
  two_worlds.run(with_server, worlds => {
    (sam, question) = (hire("sam", :scorer), new_question(capital, 1))
    _ = load(sat_paper([(question, [3, 1, 2])]), ["ann B"])
    _ = worlds.secretly(
      owner: chief(),
      outsiders: [sam],
      () => write_future_paper("tides", question),
    )

    _ = apply(board.rekey(question, 2))
    for paper in [1, 2] { probe(sam, paper) }
    worlds.also_get(["/papers?limit=1", "/papers/2", "/papers/2/scripts"])
  })
}

// The later paper's id shows that there's one before it, so both worlds have a future paper.
test "a scorer can't tell what's on a future paper, from later papers and corrections" {
  set_time_limit(5m)
  two_worlds.run(with_server, worlds => {
    sam = hire("sam", :scorer)
    for _ in 0..3 { _ = new_question(capital, 1) }
    _ = worlds.secretly_either(
      owner: chief(),
      outsiders: [sam],
      () => write_future_paper("tides", 1),
      () => write_future_paper("glaciers", 3),
    )

    _ = load(sat_paper([(1, [3, 1, 2])]), ["ann B"])
    for body in [board.merge(1, 2), board.rekey(2, 3), board.withdraw(2)] {
      expect apply(body).status() == 201
      for path in ["/papers/2", "/scripts/1"] { expect sam.get(path).status() == 200 }
    }

    for paper in [1, 2] { probe(sam, paper) }
  })
}

// The other tests show that a future paper gives nothing away, so nor does one that can't be told
// from it. This one shares a question with a paper that the scorer may see.
test "a scorer can't tell a paper that's waiting to be sat from a future one" {
  set_time_limit(5m)
  two_worlds.run(with_server, worlds => {
    (sam, question) = (hire("sam", :scorer), new_question(capital, 1))
    _ = load(sat_paper([(question, [3, 1, 2])]), ["ann B"])
    paper = write_future_paper("tides", question).int_at("paper.id")
    approved = board.approval(paper)
    _ = worlds.secretly(owner: chief(), outsiders: [sam], () => board.take_with(paper, approved))

    for body in [board.rekey(question, 2), board.withdraw(2)] { expect apply(body).status() == 201 }
    for id in [1, paper] { probe(sam, id) }
    worlds.also_get(["/papers?limit=1", "/papers/2", "/papers/2/scripts?candidate=ed"])
  })
}

// Marks have to depend on keys (NOTES.md), so nobody here picks either of the two. That's why the
// scene sends its own loads, in place of made-up ones.
test "a scorer can't tell a key, other than by a candidate's marks" {
  set_time_limit(5m)
  two_worlds.run(
    with_server,
    worlds => {
      (sam, question) = (hire("sam", :scorer), new_question(capital, 1))
      _ = load(sat_paper([(question, [1, 3, 2])]), ["ann A", "bo -"])
      _ = worlds.secretly_either(
        owner: chief(),
        outsiders: [sam],
        () => apply(board.rekey(question, 2)),
        () => apply(board.rekey(question, 3)),
      )

      probe(sam, 1)
    },
    except: ["POST /papers/:id/scripts"],
  )
}

test "an author can't tell whether a paper has candidates, even once they've been rescored" {
  set_time_limit(5m)
  two_worlds.run(with_server, worlds => {
    (ann, question) = (hire("ann", :author), new_question(capital, 1))
    paper = sat_paper([(question, [3, 1, 2])])
    _ = write_future_paper("tides", question)
    _ = worlds.secretly(owner: chief(), outsiders: [ann], () => load(paper, ["bo B", "cy C"]))

    expect apply(board.rekey(question, 2)).status() == 201
    _ = ann.post("/corrections/preview", board.withdraw(question))
    _ = ann.post("/papers/{paper}/scripts", board.batch(["bo B"]))
    _ = ann.put("/questions/{question}", board.question_body(capital, 3))
    for id in [1, 2] {
      _ = ann.put("/papers/{id}", board.paper_body([(question, [1, 2, 3])]))
    }
  })
}

test "an author can't tell whether a paper has been published, even after a correction" {
  set_time_limit(5m)
  two_worlds.run(with_server, worlds => {
    (al, paper) = (hire("al", :author), board.loaded_class_paper())
    confirmed = board.results_edition(paper)
    _ = worlds.secretly(owner: chief(), outsiders: [al], () => board.publish_with(paper, confirmed))

    expect apply(board.rekey(1, 2)).status() == 201
    _ = al.post("/papers/{paper}/publish", board.confirmation(confirmed))
    _ = al.put("/papers/{paper}", board.paper_body([(1, [1, 2])]))
    _ = al.put("/questions/1", board.question_body(capital, 1))
    worlds.also_get(["/publications/1"])
  })
}
