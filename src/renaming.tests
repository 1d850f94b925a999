import keys
import tasks
import server/scenarios { Reply }
import server/test_db
import ./board {
  apply, chief, expect_conflict, hire, load, pending, rekey, rename, results, search, with_server,
}

with scenarios, Keys, keys.KeyChecks = board.fake_keys()

const composed: Text = "Jos\u{e9}"
const decomposed: Text = "Jose\u{301}"

// These are the ids of the paper and its two scripts.
const paper = 1
const jon = 1
const jose = 2

fn with_two_scripts(scene: fn()) {
  with_server(() => {
    expect board.loaded_class_paper(["Jon AAAB", "Jos\u{e9} ABAB"]) == paper
    scene()
  })
}

test "a renamed script goes by its new name, and is otherwise as it was" {
  with_two_scripts(() => {
    before = chief().get("/scripts/{jon}")
    renamed = rename(jon, "John")
    expect renamed.status() == 200 and renamed.body == before.body.replace("Jon", "John")
    expect chief().get("/scripts/{jon}").body == renamed.body
    expect board.history(jon) == ["3/4 merit"]

    expect chief().get("/papers/{paper}/scripts?candidate=John").int_at("items.0.id") == jon
    expect search(paper, "John") == ["John"] and search(paper, "Jon").is_empty()
    expect results(paper) == ["John 3/4 merit", "{composed} 2/4 pass"]
    expect pending(paper) == ["John none -> merit", "{composed} none -> pass"]
    expect chief().get("/corrections").int_at("items.size") == 0
  })
}

test "the new name is taken, and the old one is free for someone else" {
  with_two_scripts(() => {
    _ = rename(jon, "John")
    expect_conflict(load(paper, ["John AAAA"]), "already_loaded")
    expect load(paper, ["Jon BBBB"]).status() == 201
    expect results(paper) == ["John 3/4 merit", "{composed} 2/4 pass", "Jon 0/4 fail"]
    expect_conflict(rename(jon, "Jon"), "already_loaded")
    expect rename(jon, "Johnny").status() == 200
  })
}

test "another script's name is refused in any spelling, but not in another case" {
  with_two_scripts(() => {
    before = test_db.read_rows()
    for name in [composed, decomposed] { expect_conflict(rename(jon, name), "already_loaded") }
    expect test_db.read_rows() == before and search(paper, "Jon") == ["Jon"]
    expect rename(jon, "jos\u{e9}").status() == 200
  })
}

test "a script can be given another spelling of its name, and its own changes nothing" {
  with_two_scripts(() => {
    respelt = rename(jose, decomposed)
    expect respelt.status() == 200 and respelt.text_at("candidate") == decomposed
    for name in [composed, decomposed] { expect search(paper, name) == [decomposed] }

    before = test_db.read_rows()
    again = rename(jose, decomposed)
    expect again.status() == 200 and again.body == respelt.body
    expect test_db.read_rows() == before
  })
}

test "a bad name, another role and a missing script are refused" {
  with_two_scripts(() => {
    path = "/scripts/{jon}/candidate"
    bad: List<Text> = ["", "a".repeat(201), "John ", "\u{200b}John", "Jo\u{0}hn"]
    for name in bad { expect rename(jon, name).status() == 400 }
    expect chief().put(path, `{}`).status() == 400
    for other in [hire("sam", :scorer), hire("al", :author)] {
      expect other.put(path, board.name_body("John")).status() == 403
    }

    expect rename(9, "John").status() == 404
    expect chief().get("/scripts/{jon}").text_at("candidate") == "Jon"
    expect rename(jon, "a".repeat(200)).status() == 200
  })
}

test "other papers' names neither change nor clash" {
  with_two_scripts(() => {
    other = board.sat_paper([(1, [1, 2])])
    _ = load(other, ["Jon A", "John B"])
    expect rename(jon, "John").status() == 200
    expect results(other) == ["Jon 1/1 A", "John 0/1 U"]
  })
}

test "a later correction lists the new name" {
  with_two_scripts(() => {
    _ = rename(jon, "John")
    for path in ["/corrections/preview", "/corrections"] {
      expect board.report_lines(chief().post(path, rekey(1, 2))) == [
        "paper 1 rescored [1] of 2",
        "John 3/4 merit -> 2/4 pass",
        "{composed} 2/4 pass -> 1/4 fail",
      ]
    }
  })
}

test "each report and publication keeps the name that it was made with" {
  with_two_scripts(() => {
    var made = List<(Text, Text)>()
    _ = rename(jose, "Joe")
    made.push(("/publications/1", board.publish(paper).body))
    for name in ["Jo", decomposed] { _ = rename(jose, name) }
    made.push(("/corrections/1", apply(rekey(2, 2)).body))
    _ = rename(jose, composed)
    made.push(("/publications/2", board.publish(paper).body))
    _ = rename(jose, "Pepe")
    _ = rename(jon, "Joe")

    for at, name in [Text("Joe"), decomposed, composed] {
      (path, body) = made[at]
      expect body.contains("\"script_id\":{jose},\"candidate\":\"{name}\"")
      expect chief().get(path).body == body
    }
  })
}

test "results that were read before a pending script was renamed have to be confirmed again" {
  with_two_scripts(() => {
    confirmed = board.results_edition(paper)
    _ = rename(jon, "John")
    expect_conflict(board.publish_with(paper, confirmed), "stale_results")
    expect board.result_lines(board.publish(paper))[0] == "John none -> merit"
  })
}

test "a published grade stays with its renamed script, and isn't pending again" {
  with_two_scripts(() => {
    _ = board.publish(paper)
    expect rename(jon, "John").text_at("published_grade") == "merit"
    expect pending(paper).is_empty()

    _ = load(paper, ["Jon AAAB"])
    _ = apply(rekey(1, 2))
    expect results(paper) == ["John 2/4 merit (pass)", "{composed} 1/4 pass (fail)", "Jon 2/4 pass"]
  })
}

test "a renaming that's repeated with its idempotency key doesn't undo a later one" {
  with_two_scripts(() => {
    retrying = chief().with_header("idempotency-key", "letter-1")
    first = retrying.put("/scripts/{jon}/candidate", board.name_body("John"))
    _ = rename(jon, "Johnny")
    expect retrying.put("/scripts/{jon}/candidate", board.name_body("John")).body == first.body
    expect search(paper, "Johnny") == ["Johnny"]
  })
}

fn ask_for_sam(request: Int) -> Reply {
  match request {
    0 => rename(jon, "Sam")
    1 => rename(jose, "Sam")
    else => load(paper, ["Sam AAAA"])
  }
}

fn expect_one_sam(replies: [Reply]) {
  expect replies.count(reply => reply.status() is 200 | 201) == 1
  for reply in replies {
    if reply.status() is not (200 | 201) { expect_conflict(reply, "already_loaded") }
  }

  expect search(paper, "Sam") == ["Sam"]
}

test "of two renamings and a load that ask for one name at once, just one gets it" {
  with_two_scripts(() => {
    expect_one_sam(simulate(only: [], () => tasks.map_index(3, i => ask_for_sam(i))))
  })
}

test "a renaming can overlap a load or another renaming by any amount" {
  with_two_scripts(() => {
    other = each(1, 2)
    expect_one_sam(board.overlap(() => ask_for_sam(0), () => ask_for_sam(other)))
  })
}
