import server/scenarios { anonymous }
import ./board { capital, chief, hire, with_server }

with scenarios, Keys, KeyChecks = board.fake_keys()

// Each route, and the roles that may call it besides the chief examiner.
const routes: List<(Text, Text, List<Role>)> = [
  ("POST", "/accounts", []),
  ("POST", "/accounts/99/token", []),
  ("POST", "/passages", [:author]),
  ("GET", "/passages", [:author]),
  ("GET", "/passages/1", [:author]),
  ("PUT", "/passages/1", [:author]),
  ("POST", "/questions", [:author]),
  ("GET", "/questions", [:author]),
  ("GET", "/questions/1", [:author]),
  ("PUT", "/questions/1", [:author]),
  ("POST", "/papers", [:author]),
  ("GET", "/papers", [:author, :scorer]),
  ("GET", "/papers/1", [:author, :scorer]),
  ("PUT", "/papers/1", [:author]),
  ("GET", "/papers/1/scheme", [:author]),
  ("POST", "/papers/1/take", []),
  ("POST", "/papers/1/scripts", [:scorer]),
  ("GET", "/papers/1/scripts", [:scorer]),
  ("GET", "/scripts/1", [:scorer]),
  ("POST", "/corrections/preview", []),
  ("POST", "/corrections", []),
  ("GET", "/corrections", []),
  ("GET", "/corrections/1", []),
]

test "each route lets in just its roles, and shows a scorer no key and an author no candidate" {
  with_server(() => {
    _ = board.load(board.taken_paper([(board.new_question(capital, 1), [3, 1, 2])]), ["zebedee A"])
    _ = board.apply(board.rekey(1, 3))
    staff = [
      (Role.author, hire("ann", :author), "zebedee"),
      (Role.scorer, hire("sam", :scorer), "key"),
    ]

    for (method, path, allowed) in routes {
      body = if method == "GET" { "" } else { `{}` }
      expect anonymous().call(method, path, body).status() == 401
      expect chief().call(method, path, body).status() is 200 | 400 | 404
      for (role, client, secret) in staff {
        reply = client.call(method, path, body)
        expect (reply.status() == 403) == not allowed.has(role)
        expect not reply.body.contains(secret)
      }
    }
  })
}

test "to a scorer, a future paper doesn't exist" {
  with_server(() => {
    paper = board.new_paper([(board.new_question(capital, 1), [3, 1, 2])])
    sam = hire("sam", :scorer)
    expect sam.get("/papers/{paper}/scripts").status() == 404
    batch = `{"scripts":[{"candidate":"ann","answers":["A"]}]}`
    expect sam.post("/papers/{paper}/scripts", batch).status() == 404
  })
}
