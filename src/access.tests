import json
import server/access_test { Customer }
import server/scenarios { TestClient, anonymous }
import server/test_db
import ./board { capital, chief, hire, passage_body, with_server }
import ./every_route { routes, valid_writes }

with scenarios, Keys, KeyChecks = board.fake_keys()

test "each route lets in just its roles, and shows a scorer no key and an author no candidate" {
  with_server(() => {
    _ = board.load(board.sat_paper([(board.new_question(capital, 1), [3, 1, 2])]), ["zebedee A"])
    _ = board.apply(board.rekey(1, 3))
    _ = board.publish(1)
    staff = [
      (Role.author, hire("ann", :author), "zebedee"),
      (Role.scorer, hire("sam", :scorer), "key"),
    ]

    for (method, path, allowed) in routes {
      body = if method == "GET" { "" } else { `{}` }
      expect anonymous().call(method, path, body).status() == 401
      expect chief().call(method, path, body).status() is 200 | 400 | 404
      for (role, client, secret) in staff {
        reply = client.call(method, path, body)
        expect (reply.status() == 403) == not allowed.has(role)
        expect not reply.body.contains(secret)
      }
    }
  })
}

test "to a scorer, a future paper doesn't exist" {
  with_server(() => {
    paper = board.new_paper([(board.new_question(capital, 1), [3, 1, 2])])
    sam = hire("sam", :scorer)
    expect sam.get("/papers/{paper}/scripts").status() == 404
    batch = `{"scripts":[{"candidate":"ann","answers":["A"]}]}`
    expect sam.post("/papers/{paper}/scripts", batch).status() == 404
  })
}

test "a valid write works for its own roles, and changes nothing for the others" {
  with_server(() => {
    role = each(Role.all)
    client = hire("pat", role)
    for (method, path, body, owner, status) in valid_writes() {
      if role == owner or role == :chief {
        expect client.call(method, path, body).status() == status
      } else {
        before = test_db.read_rows()
        expect client.call(method, path, body).status() == 403
        expect test_db.read_rows() == before
      }
    }
  })
}

test "authors and scorers are refused each kind of correction, and its preview" {
  with_server(() => {
    board.loaded_capital_paper()
    survivor = board.new_question(capital, 1)
    others = [hire("al", :author), hire("sam", :scorer)]
    body = each(
      board.rekey(1, 2),
      board.withdraw(1),
      board.merge(1, survivor),
      board.previewed(board.merge(1, survivor, [1, 2, 3])),
    )

    before = test_db.read_rows()
    for other in others {
      for path in ["/corrections/preview", "/corrections"] {
        expect other.post(path, body).status() == 403
      }
    }

    expect test_db.read_rows() == before
    correct(body)
  })
}

// It finds the routes by itself, so it covers those that are added later.
test "no route lets an author or a scorer go beyond their role" {
  set_time_limit(10m)
  access_test.run(with_server, set_up_board, [:shared("/*")], read_rows: test_db.rows)
}

// Adds something and then saves it again, so that the test has an example of each request.
fn write(author: TestClient, path: Str, body: Str, id_at: Str = "id") -> Int {
  id = author.post(path, body).int_at(id_at)
  expect author.put("{path}/{id}", body).status() == 200
  id
}

fn write_question(author: TestClient, topic: Str) -> Int {
  passage = passage_body("{topic} text", title: "{topic} title")
  question = json.object()
    .put("stem", "{topic} stem")
    .put("choices", ["{topic} yes", "{topic} no"])
    .put("key", 1)
    .put("passage_id", write(author, "/passages", passage))
  write(author, "/questions", question.finish())
}

fn write_paper(author: TestClient, title: Str, questions: [Int]) -> Int {
  order: List<Int> = [2, 1]
  body = board.paper_body(questions.map(question => (question, order)))
  write(author, "/papers", body.replace("Geography", title), "paper.id")
}

fn correct(body: Str) {
  expect board.preview(body).status() == 200 and board.apply(body).status() == 201
}

fn set_up_board(name: Str) -> Customer {
  (author, scorer) = (hire("{name} the author", :author), hire("{name} the scorer", :scorer))
  _ = write_paper(author, "{name} future paper", [write_question(author, "{name} future")])
  board.take_paper(write_paper(author, "{name} next paper", [
    write_question(author, "{name} next"),
  ]))

  asked = List.filled_by(2, _ => write_question(author, "{name} past"))
  past = write_paper(author, "{name} past paper", asked)
  board.take_paper(past)
  expect board.open(past).status() == 204
  loaded = scorer.post("/papers/{past}/scripts", board.batch(["{name}-pupil AB"]))
  expect loaded.status() == 201 and board.publish(past).status() == 201
  expect board.rename(loaded.int_at("scripts.0.id"), "{name}-student").status() == 200

  // Only the merge has to send its edition. If the others do too, the test finds no working request
  // for one of the kinds, and says so.
  for body in [board.rekey(asked[0], 2), board.rekey(asked[1], 2)] { correct(body) }
  merge = board.merge(asked[0], asked[1], [1, 2])
  expect board.apply(board.previewed(merge)).status() == 201
  correct(board.withdraw(write_question(author, "{name} spare")))

  Customer {
    people: [chief(), author, scorer],
    refused: [
      (
        author,
        "/* except /passages/* /questions/* /papers /papers/:id /papers/:id/scheme /healthz",
      ),
      (scorer, "GET /* except /papers /papers/:id /papers/:id/scripts /scripts/:id /healthz"),
      (scorer, "POST PUT PATCH DELETE /* except /papers/:id/scripts"),
    ],
    never_changes: [
      ([author, scorer], "select account::text from account"),
      ([author, scorer], "select correction::text from correction"),
      ([author, scorer], "select question::text from question where is_locked"),
      ([author, scorer], "select paper::text from paper where is_taken"),
      ([author, scorer], "select publication::text from publication"),
      ([author, scorer], "select published_result::text from published_result"),
      ([author, scorer], "select former_name::text from former_name"),
      ([author], "select mark::text from mark"),
    ],
    never_sees: [
      ([author], "select candidate from script union select candidate from former_name"),
      ([scorer], unreleased_words),
    ],
  }
}

// The test copies the set-up's requests, so some hidden papers have an open one's words.
const unreleased_words: Sql = """
  with released as (
    select question.id, question.passage_id from question
    join item on item.question_id = question.id join paper on paper.id = item.paper_id
    where paper.is_open)
  select words from (
    select title, is_open from paper
    union all select unnest(choices || stem), id in (select id from released) from question
    union all select unnest(array[title, text]),
      exists (select 1 from released where passage_id = passage.id) from passage
  ) written (words, is_released)
  group by words having not bool_or(is_released)
  """
