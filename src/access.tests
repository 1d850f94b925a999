import json
import tasks
import server/access_test { Customer }
import server/db { Schema }
import server/scenarios { TestClient, anonymous }
import server/test_db
import ./board { capital, chief, hire, passage_body, with_server }
import ./database
import ./main

with scenarios, Keys, KeyChecks = board.fake_keys()

// Each route, and the roles that may call it besides the chief examiner.
const routes: List<(Text, Text, List<Role>)> = [
  ("POST", "/accounts", []),
  ("POST", "/accounts/99/token", []),
  ("POST", "/passages", [:author]),
  ("GET", "/passages", [:author]),
  ("GET", "/passages/1", [:author]),
  ("PUT", "/passages/1", [:author]),
  ("POST", "/questions", [:author]),
  ("GET", "/questions", [:author]),
  ("GET", "/questions/1", [:author]),
  ("PUT", "/questions/1", [:author]),
  ("POST", "/papers", [:author]),
  ("GET", "/papers", [:author, :scorer]),
  ("GET", "/papers/1", [:author, :scorer]),
  ("PUT", "/papers/1", [:author]),
  ("GET", "/papers/1/scheme", [:author]),
  ("POST", "/papers/1/take", []),
  ("POST", "/papers/99/open", []),
  ("POST", "/papers/1/scripts", [:scorer]),
  ("GET", "/papers/1/scripts", [:scorer]),
  ("GET", "/scripts/1", [:scorer]),
  ("PUT", "/scripts/1/candidate", []),
  ("POST", "/corrections/preview", []),
  ("POST", "/corrections", []),
  ("GET", "/corrections", []),
  ("GET", "/corrections/1", []),
  ("GET", "/papers/1/pending", []),
  ("POST", "/papers/1/publish", []),
  ("GET", "/papers/1/publications", []),
  ("GET", "/publications/1", []),
]

test "each route lets in just its roles, and shows a scorer no key and an author no candidate" {
  with_server(() => {
    _ = board.load(board.sat_paper([(board.new_question(capital, 1), [3, 1, 2])]), ["zebedee A"])
    _ = board.apply(board.rekey(1, 3))
    _ = board.publish(1)
    staff = [
      (Role.author, hire("ann", :author), "zebedee"),
      (Role.scorer, hire("sam", :scorer), "key"),
    ]

    for (method, path, allowed) in routes {
      body = if method == "GET" { "" } else { `{}` }
      expect anonymous().call(method, path, body).status() == 401
      expect chief().call(method, path, body).status() is 200 | 400 | 404
      for (role, client, secret) in staff {
        reply = client.call(method, path, body)
        expect (reply.status() == 403) == not allowed.has(role)
        expect not reply.body.contains(secret)
      }
    }
  })
}

test "to a scorer, a future paper doesn't exist" {
  with_server(() => {
    paper = board.new_paper([(board.new_question(capital, 1), [3, 1, 2])])
    sam = hire("sam", :scorer)
    expect sam.get("/papers/{paper}/scripts").status() == 404
    batch = `{"scripts":[{"candidate":"ann","answers":["A"]}]}`
    expect sam.post("/papers/{paper}/scripts", batch).status() == 404
  })
}

// Sets the board up for them. Each is a method, a path, a body, its role and its status.
fn valid_writes() -> List<(Text, Text, Text, Role, Int)> {
  question = board.new_question(capital, 1)
  _ = board.load(board.sat_paper([(question, [3, 1, 2])]), ["bo B"])
  for _ in 0..3 { _ = board.new_paper([(question, [1, 2, 3])]) }
  board.take_paper(4)

  passage = passage_body()
  paper = board.paper_body([(question, [2, 1, 3])])
  sitting = board.approval(3)
  [
    ("POST", "/accounts", `{"name":"di","role":"chief"}`, :chief, 201),
    ("POST", "/accounts/1/token", "", :chief, 201),
    ("POST", "/passages", passage, :author, 201),
    ("PUT", "/passages/1", passage, :author, 200),
    ("POST", "/questions", board.question_body(capital, 1), :author, 201),
    ("PUT", "/questions/2", board.question_body(capital, 2), :author, 200),
    ("POST", "/papers", paper, :author, 201),
    ("PUT", "/papers/2", paper, :author, 200),
    ("POST", "/papers/3/take", sitting, :chief, 204),
    ("POST", "/papers/4/open", "", :chief, 204),
    ("POST", "/papers/1/publish", board.confirmation(board.results_edition(1)), :chief, 201),
    ("POST", "/papers/1/scripts", board.batch(["ann B"]), :scorer, 201),
    ("PUT", "/scripts/1/candidate", board.name_body("beau"), :chief, 200),
    ("POST", "/corrections/preview", board.rekey(question, 2), :chief, 200),
    ("POST", "/corrections", board.rekey(question, 2), :chief, 201),
  ]
}

test "a valid write works for its own roles, and changes nothing for the others" {
  with_server(() => {
    role = each(Role.all)
    client = hire("pat", role)
    for (method, path, body, owner, status) in valid_writes() {
      if role == owner or role == :chief {
        expect client.call(method, path, body).status() == status
      } else {
        before = test_db.read_rows()
        expect client.call(method, path, body).status() == 403
        expect test_db.read_rows() == before
      }
    }
  })
}

fn writes_to_the_bank() -> List<(Text, Text, Text, Role, Int)> {
  valid_writes().filter(((_, path, _, _, _)) => {
    not path.starts_with("/accounts") and path != "/corrections/preview"
  })
}

test "no write gets its turn once its token has been ended" {
  with_server(() => {
    dismissed = hire("di", :chief)
    (method, path, body, _, _) = each(writes_to_the_bank())
    correction = board.unrelated_correction()
    reply = board.behind_a_stalled(
      () => board.apply(correction),
      () => dismissed.call(method, path, body),
      () => { expect chief().post("/accounts/2/token", "").status() == 201 },
    )
    expect reply.status() == 401
  })
}

test "however many writes wait for a correction, every other route still answers" {
  set_time_limit(2m)
  with_server(() => {
    (method, path, body, _, _) = each(writes_to_the_bank())
    var others = routes.filter(route => route.0 == "GET").map(route => (route.0, route.1, Text("")))
    others.push(("POST", "/corrections/preview", board.withdraw(1)))
    others.push(("POST", "/accounts", `{"name":"di","role":"chief"}`))
    others.push(("POST", "/accounts/1/token", ""))

    correction = board.unrelated_correction()
    statuses = board.behind_a_stalled(
      () => board.apply(correction),
      () => tasks.map_index(20, _ => chief().call(method, path, body).status()),
      () => {
        replies = tasks.map(others, other => chief().call(other.0, other.1, other.2))
        expect replies.all(reply => reply.status() is 200 | 201 | 404)
      },
    )
    expect statuses.all(status => status < 500)
  })
}

const least_pool = 5

test "with the least pool, a correction holds up neither a read nor the ending of a token" {
  board.with_pool(least_pool, () => {
    board.loaded_capital_paper()
    al = hire("al", :author)
    statuses = board.behind_a_stalled(
      () => board.apply(board.rekey(1, 2)),
      () => tasks.map_index(12, _ => al.post("/passages", passage_body()).status()),
      () => {
        expect chief().get("/scripts/1").status() == 200
        expect chief().post("/accounts/2/token", "").status() == 201
      },
    )
    expect statuses == List.filled(12, 401)
  })
}

test "a chief examiner's token can be ended during their own correction, which still finishes" {
  with_server(() => {
    board.loaded_capital_paper()
    di = hire("di", :chief)
    next = board.behind_a_stalled(
      () => di.post("/corrections", board.rekey(1, 2)),
      () => di.post("/corrections", board.withdraw(1)),
      () => { expect chief().post("/accounts/2/token", "").status() == 201 },
    )
    expect next.status() == 401
  })
}

// The accounts are those of whoever made the long write, of those who wait, and of the admin.
test "at any SQL_POOL, no read and no write to an account waits for a correction or a publication" {
  set_time_limit(2m)
  board.with_pool(each(least_pool, least_pool + 1, 16), () => {
    (maker, waiter) = (hire("di", :chief), hire("ed", :chief))
    writes = writes_to_the_bank()
    (path, body) = each(
      ("/corrections", board.rekey(1, 2)),
      ("/corrections", board.withdraw(1)),
      ("/corrections", board.merge(1, board.new_question(capital, 1))),
      ("/papers/1/publish", board.confirmation(board.results_edition(1))),
    )

    statuses = board.behind_a_stalled(
      () => maker.post(path, body),
      () => tasks.map(writes, write => waiter.call(write.0, write.1, write.2).status()),
      () => {
        for (method, route, _) in routes {
          if method == "GET" { expect chief().get(route).status() is 200 | 404 }
        }

        expect board.preview(board.withdraw(1)).status() == 200
        expect chief().post("/accounts", `{"name":"flo","role":"chief"}`).status() == 201
        for id in 1..=3 {
          expect chief().post("/accounts/{id}/token", "").status() == 201
        }
      },
    )
    expect statuses == List.filled(writes.size, 401)
  })
}

test "the server won't start with less than the least pool, and says what that is" {
  settings = "SQL_POOL={each(0..least_pool)}"
  test_db.run(main.main, database.Migrations.steps, autostart: false, settings: [settings], () => {
    server = scenarios.start_command("")
    expect server.wait_for_exit(10s) == 2
    expect server.stderr().contains("SQL_POOL") and server.stderr().contains(" {least_pool} ")
  })
}

// It finds the routes by itself, so it covers those that are added later.
test "no route lets an author or a scorer go beyond their role" {
  set_time_limit(10m)
  access_test.run(with_server, set_up_board, [:shared("/*")], read_rows: test_db.rows)
}

// Adds something and then saves it again, so that the test has an example of each request.
fn write(author: TestClient, path: Str, body: Str, id_at: Str = "id") -> Int {
  id = author.post(path, body).int_at(id_at)
  expect author.put("{path}/{id}", body).status() == 200
  id
}

fn write_question(author: TestClient, topic: Str) -> Int {
  passage = passage_body("{topic} text", title: "{topic} title")
  question = json.object()
    .put("stem", "{topic} stem")
    .put("choices", ["{topic} yes", "{topic} no"])
    .put("key", 1)
    .put("passage_id", write(author, "/passages", passage))
  write(author, "/questions", question.finish())
}

fn write_paper(author: TestClient, title: Str, questions: [Int]) -> Int {
  order: List<Int> = [2, 1]
  body = board.paper_body(questions.map(question => (question, order)))
  write(author, "/papers", body.replace("Geography", title), "paper.id")
}

fn set_up_board(name: Str) -> Customer {
  (author, scorer) = (hire("{name} the author", :author), hire("{name} the scorer", :scorer))
  _ = write_paper(author, "{name} future paper", [write_question(author, "{name} future")])
  board.take_paper(write_paper(author, "{name} next paper", [
    write_question(author, "{name} next"),
  ]))

  asked = List.filled_by(2, _ => write_question(author, "{name} past"))
  past = write_paper(author, "{name} past paper", asked)
  board.take_paper(past)
  expect board.open(past).status() == 204
  loaded = scorer.post("/papers/{past}/scripts", board.batch(["{name}-pupil AB"]))
  expect loaded.status() == 201 and board.publish(past).status() == 201
  expect board.rename(loaded.int_at("scripts.0.id"), "{name}-student").status() == 200
  for body in [
    board.rekey(asked[0], 2),
    board.rekey(asked[1], 2),
    board.merge(asked[0], asked[1], [1, 2]),
    board.withdraw(write_question(author, "{name} spare")),
  ] {
    (previewed, made) = board.preview_and_apply(body)
    expect previewed.status() == 200 and made.status() == 201
  }

  Customer {
    people: [chief(), author, scorer],
    refused: [
      (
        author,
        "/* except /passages/* /questions/* /papers /papers/:id /papers/:id/scheme /healthz",
      ),
      (scorer, "GET /* except /papers /papers/:id /papers/:id/scripts /scripts/:id /healthz"),
      (scorer, "POST PUT PATCH DELETE /* except /papers/:id/scripts"),
    ],
    never_changes: [
      ([author, scorer], "select account::text from account"),
      ([author, scorer], "select correction::text from correction"),
      ([author, scorer], "select question::text from question where is_locked"),
      ([author, scorer], "select paper::text from paper where is_taken"),
      ([author, scorer], "select publication::text from publication"),
      ([author, scorer], "select published_result::text from published_result"),
      ([author, scorer], "select former_name::text from former_name"),
      ([author], "select mark::text from mark"),
    ],
    never_sees: [
      ([author], "select candidate from script union select candidate from former_name"),
      ([scorer], unreleased_words),
    ],
  }
}

// The test copies the set-up's requests, so some hidden papers have an open one's words.
const unreleased_words: Sql = """
  with released as (
    select question.id, question.passage_id from question
    join item on item.question_id = question.id join paper on paper.id = item.paper_id
    where paper.is_open)
  select words from (
    select title, is_open from paper
    union all select unnest(choices || stem), id in (select id from released) from question
    union all select unnest(array[title, text]),
      exists (select 1 from released where passage_id = passage.id) from passage
  ) written (words, is_released)
  group by words having not bool_or(is_released)
  """
