// Helpers for scenes, which run the real server beside an empty database.
import json
import keys { FakeKeys }
import tasks
import server/db { Db, Schema }
import server/scenarios { Reply, TestClient, as_user }
import server/test_db
import ./access { Role }
import ./database
import ./main

const admin_token: Str = "the chief's token for tests"

// The test database accepts any client, so its password is empty.
pub fn fake_keys() -> FakeKeys {
  FakeKeys.with_keys([("DATABASE_URL", "".bytes), ("ADMIN_TOKEN", admin_token.bytes)])
}

pub fn with_server(scene: fn()) { test_db.run(main.main, database.Migrations.steps, scene) }

pub fn with_pool(connections: Int, scene: fn()) {
  test_db.run(main.main, database.Migrations.steps, settings: ["SQL_POOL={connections}"], scene)
}

pub fn with_token(name: Str, token: Str) -> TestClient {
  as_user(name).with_header("authorization", "Bearer {token}")
}

pub fn chief() -> TestClient { with_token("chief", admin_token) }

pub fn hire(name: Str, role: Role) -> TestClient {
  body = json.object().put("name", name).put("role", role).finish()
  id = chief().post("/accounts", body).int_at("id")
  with_token(name, chief().post("/accounts/{id}/token", "").text_at("token"))
}

pub fn expect_conflict(reply: Reply, code: Str) {
  expect reply.status() == 409 and reply.text_at("code") == code
}

// ## The bank

pub fn passage_body(text: Str = "The moon", title: Str = "Tides") -> Text {
  json.object().put("title", title).put("text", text).finish()
}

pub fn new_passage(text: Str = "The moon") -> Int {
  chief().post("/passages", passage_body(text)).int_at("id")
}

pub const capital: [Str] = ["Paris", "Lyon", "Nice"]

pub fn question_body(choices: [Str], key: Int, passage: Int? = none) -> Text {
  json.object()
    .put("stem", "Which?")
    .put("choices", choices)
    .put("key", key)
    .put("passage_id", passage)
    .finish()
}

pub fn new_question(choices: [Str], key: Int, passage: Int? = none) -> Int {
  chief().post("/questions", question_body(choices, key, passage)).int_at("id")
}

// ## Papers

const usual_boundaries: Str =
  `[{"grade":"A","percent":75},{"grade":"B","percent":50},{"grade":"U","percent":0}]`

// Each item is a question and the order of its choices.
pub fn paper_body(items: [(Int, List<Int>)], boundaries: Str = usual_boundaries) -> Text {
  listed = items.map(((question, order)) => {
    json.object().put("question_id", question).put("choice_order", order).finish()
  })

  `{"title":"Geography","boundaries":` + boundaries + `,"items":[` + listed.join(",") + "]}"
}

pub fn new_paper(items: [(Int, List<Int>)]) -> Int {
  chief().post("/papers", paper_body(items)).int_at("paper.id")
}

// The letter of each question's key.
pub fn key_letters(paper: Int) -> Text {
  scheme = json.parse(chief().get("/papers/{paper}/scheme").body)
  var letters = ""
  for item in scheme.at("items").items() { letters.add(item.at("key").text()) }
  letters
}

pub fn edition(paper: Int) -> Text { chief().get("/papers/{paper}").text_at("edition") }

pub fn scheme_edition(paper: Int) -> Text {
  chief().get("/papers/{paper}/scheme").text_at("scheme_edition")
}

// What the chief examiner would send to take the paper, having looked at it as it is now.
pub fn approval(paper: Int) -> Text {
  json.object().put("edition", edition(paper)).put("scheme_edition", scheme_edition(paper)).finish()
}

pub fn take_with(paper: Int, body: Str) -> Reply { chief().post("/papers/{paper}/take", body) }

pub fn take_paper(paper: Int) { expect take_with(paper, approval(paper)).status() == 204 }

pub fn open(paper: Int) -> Reply { chief().post("/papers/{paper}/open", "") }

fn take_and_open(paper: Int) {
  take_paper(paper)
  expect open(paper).status() == 204
}

// A paper that is open, and has no scripts yet.
pub fn sat_paper(items: [(Int, List<Int>)]) -> Int {
  paper = new_paper(items)
  take_and_open(paper)
  paper
}

// ## Ready-made papers

pub fn example_body(pass_percent: Int) -> Text {
  boundaries = `[{"grade":"pass","percent":PASS},{"grade":"fail","percent":0}]`
  paper_body([(1, [3, 1, 2]), (2, [1, 2])], boundaries.replace("PASS", "{pass_percent}"))
}

// Writes questions 1 and 2 in an empty bank, and a future paper on which their keys are B and A.
pub fn future_example_paper() -> Int {
  expect new_question(capital, 1) == 1 and new_question(["yes", "no"], 1) == 2
  chief().post("/papers", example_body(50)).int_at("paper.id")
}

// Writes question 1 in an empty bank, and an open paper that has just that. Its key is Paris, so
// ann, who picked Lyon, and bo, who picked Nice, both fail.
pub fn loaded_capital_paper() {
  boundaries = `[{"grade":"pass","percent":50},{"grade":"fail","percent":0}]`
  _ = chief().post("/papers", paper_body([(new_question(capital, 1), [1, 2, 3])], boundaries))
  take_and_open(1)
  expect load(1, ["ann B", "bo C"]).status() == 201
}

// Writes questions 1 to 4 in an empty bank, and an open paper on which each key is A. By default,
// ann has 3 on it for a merit, bo 2 for a pass, and cy 1 for a fail.
pub fn loaded_class_paper(sheets: [Str] = ["ann AAAB", "bo ABAB", "cy BABB"]) -> Int {
  order: List<Int> = [1, 2]
  items = List.filled_by(4, _ => (new_question(["yes", "no"], 1), order))
  boundaries =
    `[{"grade":"merit","percent":75},{"grade":"pass","percent":50},{"grade":"fail","percent":0}]`
  paper = chief().post("/papers", paper_body(items, boundaries)).int_at("paper.id")
  take_and_open(paper)
  expect load(paper, sheets).status() == 201
  paper
}

// Writes questions 1 and 2 in an empty bank. The first is wrongly keyed as Lyon. It's on the loaded
// papers 1 and 2 and on the future paper 3, in a different order on each. Paper 4 doesn't use it.
pub fn loaded_city_papers() {
  (city, other) = (new_question(capital, 2), new_question(["yes", "no"], 1))
  _ = load(sat_paper([(city, [3, 1, 2]), (other, [1, 2])]), ["ann BA", "bo CA", "cy AB"])
  _ = load(sat_paper([(other, [2, 1]), (city, [1, 3, 2])]), ["di AA", "ed B-"])
  _ = new_paper([(city, [2, 3, 1]), (other, [1, 2])])
  _ = load(sat_paper([(other, [1, 2])]), ["fay A"])
}

// The report when their question's key becomes Paris.
pub const rekeyed_city_report: List<Text> = [
  "paper 1 rescored [1] of 3",
  "ann 1/2 B -> 2/2 A",
  "bo 2/2 A -> 1/2 B",
  "paper 2 rescored [2] of 2",
  "di 0/2 U -> 1/2 B",
  "paper 3 rekeyed [1] of 0",
]

// ## Scripts

// Each sheet is a candidate and their letters, with a dash for a blank, as in "ann B-A".
pub fn batch(sheets: [Str]) -> Text {
  scripts = sheets.map(sheet => {
    (candidate, letters) = sheet.cut(' ')
    answers =
      (letters else "").char_list().map(letter => if letter == '-' { none } else { some(letter) })
    json.object().put("candidate", candidate).put("answers", answers).finish()
  })

  `{"scripts":[` + scripts.join(",") + "]}"
}

pub fn load(paper: Int, sheets: [Str]) -> Reply {
  chief().post("/papers/{paper}/scripts", batch(sheets))
}

// As in "2/3 B", or "2/3 A (B)" for a held mark that earns a B.
pub fn mark_text(mark: json.Node) -> Text {
  grade = mark.at("grade").opt_text() else "none"
  text = "{mark.at("marks").int()}/{mark.at("out_of").int()} {grade}"
  if not mark.json().contains(`"earned_grade"`) { return text }
  "{text} ({mark.at("earned_grade").opt_text() else "none"})"
}

// Each candidate's current marks, as in "ann 2/3 B".
pub fn results(paper: Int) -> List<Text> {
  page = json.parse(chief().get("/papers/{paper}/scripts").body)
  page.at("items").items().map(item => "{item.at("candidate").text()} {mark_text(item.at("mark"))}")
}

// All of a script's marks, oldest first.
pub fn history(script: Int) -> List<Text> {
  view = json.parse(chief().get("/scripts/{script}").body)
  view.at("history").items().map(marking => mark_text(marking.at("mark")))
}

pub fn candidates_in(listed: Reply) -> List<Text> {
  page = json.parse(listed.body)
  page.at("items").items().map(item => item.at("candidate").text())
}

// The names on the scripts that a search finds.
pub fn search(paper: Int, name: Str) -> List<Text> {
  candidates_in(chief().get("/papers/{paper}/scripts?candidate={name.percent_encode()}"))
}

pub fn name_body(name: Str) -> Text { json.object().put("candidate", name).finish() }

pub fn rename(script: Int, name: Str) -> Reply {
  chief().put("/scripts/{script}/candidate", name_body(name))
}

// ## Corrections

fn proposal(kind: Str, question: Int) -> json.Writer {
  json.object().put("kind", kind).put("question_id", question).put("reason", "An appeal")
}

pub fn rekey(question: Int, key: Int) -> Text {
  proposal("rekey", question).put("key", key).finish()
}

pub fn withdraw(question: Int) -> Text { proposal("withdraw", question).finish() }

pub fn merge(duplicate: Int, survivor: Int, pairing: List<Int>? = none) -> Text {
  proposal("merge", duplicate).put("into", survivor).put("pairing", pairing).finish()
}

// An impact report, with a line for each paper and then one for each of its grades that moves.
pub fn report_lines(reply: Reply) -> List<Text> {
  var lines = List<Text>()
  report = json.parse(reply.body)
  for paper in report.at("papers").items() {
    (id, effect) = (paper.at("paper_id").int(), paper.at("effect").text())
    numbers = paper.at("numbers").decode<List<Int>>()
    held = paper.at("held").opt_int().map(count => ", {count} held") else ""
    lines.push("paper {id} {effect} {numbers} of {paper.at("candidates").int()}{held}")
    for move in paper.at("grade_moves").items() {
      (before, after) = (mark_text(move.at("before")), mark_text(move.at("after")))
      lines.push("{move.at("candidate").text()} {before} -> {after}")
    }
  }

  lines
}

pub fn preview(body: Str) -> Reply { chief().post("/corrections/preview", body) }

pub fn questions_edition(body: Str) -> Text { preview(body).text_at("questions_edition") }

pub fn with_edition(body: Str, confirmed: Str) -> Text {
  body.trim_suffix("}") + `,"questions_edition":` + json.quote(confirmed) + "}"
}

// What the chief examiner would send to make the correction, having just previewed it.
pub fn previewed(body: Str) -> Text { with_edition(body, questions_edition(body)) }

pub fn apply(body: Str) -> Reply { chief().post("/corrections", body) }

// Returns both replies. The correction has its preview's edition, unless that was refused.
pub fn preview_and_apply(body: Str) -> (Reply, Reply) {
  seen = preview(body)
  if seen.status() != 200 { return (seen, apply(body)) }
  made = apply(with_edition(body, seen.text_at("questions_edition")))
  (seen, made)
}

// ## Publications

// A pending list's results or a publication's, as in "cy fail -> pass".
pub fn result_lines(reply: Reply) -> List<Text> {
  list = json.parse(reply.body)
  list.at("results").items().map(each => {
    previous = each.at("previous_grade").opt_text() else "none"
    "{each.at("candidate").text()} {previous} -> {each.at("grade").text()}"
  })
}

pub fn pending(paper: Int) -> List<Text> { result_lines(chief().get("/papers/{paper}/pending")) }

pub fn results_edition(paper: Int) -> Text {
  chief().get("/papers/{paper}/pending").text_at("results_edition")
}

pub fn confirmation(confirmed: Str) -> Text {
  json.object().put("results_edition", confirmed).finish()
}

pub fn publish_with(paper: Int, confirmed: Str) -> Reply {
  chief().post("/papers/{paper}/publish", confirmation(confirmed))
}

pub fn publish(paper: Int) -> Reply { publish_with(paper, results_edition(paper)) }

// ## Requests that overlap

const round_trip = 10ms
const longest_lead = 42

// Runs the test once for each head start that either call can have, in round trips to the database.
// That reaches the gaps between their statements, which a simulation's few orders tend to miss.
pub fn overlap<T: Owned>(first: concurrent fn() -> T, second: concurrent fn() -> T) -> List<T> {
  lead = each(-longest_lead..=longest_lead)
  scenarios.set_peer("sql", :slow(round_trip))

  // This opens a connection for each, or a short call would be over before the other had one.
  _ = tasks.map_index(2, _ => chief().get("/papers"))

  both_begun = Clock.now() + round_trip * lead.abs()
  outcomes = tasks.map_index(2, i => {
    is_late = (i == 0) == (lead < 0)
    if is_late { scenarios.wait(round_trip * lead.abs()) }
    outcome = if i == 0 { first() } else { second() }

    // If this fails, the call has outgrown `longest_lead`, and its last gaps aren't being tried.
    if not is_late and lead.abs() == longest_lead { expect Clock.now() <= both_begun }
    outcome
  })

  scenarios.set_peer("sql", :ok)
  outcomes
}

// The steps of `behind_a_stalled`, each counted from its start. The stall needs only a few round
// trips to connect and take its lock.
const long_write_at = round_trip * 15

// By then the long write has reached the stall, as no call outlasts `longest_lead`.
const waiting_at = long_write_at + round_trip * (longest_lead + 13)

// By then the writes that wait have been signed in, so it's their turn that has to refuse them.
const meanwhile_at = waiting_at + round_trip * 30

// That's time for `meanwhile` to try every route. It can't be much later, since the server's
// library refuses a correction or a publication that has queued for about 3 s (NOTES.md).
const released_at = meanwhile_at + round_trip * 180

// Sends a correction or a publication, and stalls it at its last insert, by when it has all of its
// locks. `waiting` then queues up behind it, and `meanwhile` has to finish before it's let go.
pub fn behind_a_stalled<T: Owned>(
  long_write: concurrent fn() -> Reply,
  waiting: concurrent fn() -> T,
  meanwhile: fn(),
) -> T {
  scenarios.set_peer("sql", :slow(round_trip))
  release = Clock.now() + released_at
  (finished_at, outcome, written_at, _) = tasks.all(
    () => {
      scenarios.wait(meanwhile_at)
      meanwhile()
      Clock.now()
    },
    () => {
      scenarios.wait(waiting_at)
      waiting()
    },
    () => {
      scenarios.wait(long_write_at)
      expect long_write().status() == 201
      Clock.now()
    },
    () => stall_until(release),
  )

  scenarios.set_peer("sql", :ok)
  expect finished_at < release <= written_at
  outcome
}

// It keeps sending statements, since Postgres ends a transaction that's left idle.
fn stall_until(release: Moment) {
  with db.Pool = db.new_pool(), Db = test_db.of_scene() {
    db.read_committed(tx => {
      tx.execute("lock table touched_paper, published_result in share mode")
      while Clock.now() < release { _ = tx.one<Int>("select 1") }
    })
  }
}

// A correction to stall, whose question and paper are new, so that it changes nothing else.
pub fn unrelated_correction() -> Text {
  question = new_question(capital, 1)
  _ = new_paper([(question, [1, 2, 3])])
  rekey(question, 2)
}
