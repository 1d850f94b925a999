// A request for each route, for the tests that try them all.
import ./access { Role }
import ./board { capital, passage_body }

// Each route, and the roles that may call it besides the chief examiner.
pub const routes: List<(Text, Text, List<Role>)> = [
  ("POST", "/accounts", []),
  ("POST", "/accounts/99/token", []),
  ("POST", "/passages", [:author]),
  ("GET", "/passages", [:author]),
  ("GET", "/passages/1", [:author]),
  ("PUT", "/passages/1", [:author]),
  ("POST", "/questions", [:author]),
  ("GET", "/questions", [:author]),
  ("GET", "/questions/1", [:author]),
  ("PUT", "/questions/1", [:author]),
  ("POST", "/papers", [:author]),
  ("GET", "/papers", [:author, :scorer]),
  ("GET", "/papers/1", [:author, :scorer]),
  ("PUT", "/papers/1", [:author]),
  ("GET", "/papers/1/scheme", [:author]),
  ("POST", "/papers/1/take", []),
  ("POST", "/papers/99/open", []),
  ("POST", "/papers/1/scripts", [:scorer]),
  ("GET", "/papers/1/scripts", [:scorer]),
  ("GET", "/scripts/1", [:scorer]),
  ("PUT", "/scripts/1/candidate", []),
  ("POST", "/corrections/preview", []),
  ("POST", "/corrections", []),
  ("GET", "/corrections", []),
  ("GET", "/corrections/1", []),
  ("GET", "/papers/1/pending", []),
  ("POST", "/papers/1/publish", []),
  ("GET", "/papers/1/publications", []),
  ("GET", "/publications/1", []),
]

// Sets the board up for them. Each is a method, a path, a body, its role and its status.
pub fn valid_writes() -> List<(Text, Text, Text, Role, Int)> {
  question = board.new_question(capital, 1)
  _ = board.load(board.sat_paper([(question, [3, 1, 2])]), ["bo B"])
  for _ in 0..3 { _ = board.new_paper([(question, [1, 2, 3])]) }
  board.take_paper(4)

  passage = passage_body()
  paper = board.paper_body([(question, [2, 1, 3])])
  sitting = board.approval(3)
  [
    ("POST", "/accounts", `{"name":"di","role":"chief"}`, :chief, 201),
    ("POST", "/accounts/1/token", "", :chief, 201),
    ("POST", "/passages", passage, :author, 201),
    ("PUT", "/passages/1", passage, :author, 200),
    ("POST", "/questions", board.question_body(capital, 1), :author, 201),
    ("PUT", "/questions/2", board.question_body(capital, 2), :author, 200),
    ("POST", "/papers", paper, :author, 201),
    ("PUT", "/papers/2", paper, :author, 200),
    ("POST", "/papers/3/take", sitting, :chief, 204),
    ("POST", "/papers/4/open", "", :chief, 204),
    ("POST", "/papers/1/publish", board.confirmation(board.results_edition(1)), :chief, 201),
    ("POST", "/papers/1/scripts", board.batch(["ann B"]), :scorer, 201),
    ("PUT", "/scripts/1/candidate", board.name_body("beau"), :chief, 200),
    ("POST", "/corrections/preview", board.rekey(question, 2), :chief, 200),
    ("POST", "/corrections", board.rekey(question, 2), :chief, 201),
  ]
}

// It doesn't go by the server's `unqueued_paths`, since it's used to check those.
pub fn writes_to_the_bank() -> List<(Text, Text, Text, Role, Int)> {
  valid_writes().filter(((_, path, _, _, _)) => {
    not path.starts_with("/accounts") and path != "/corrections/preview"
  })
}
