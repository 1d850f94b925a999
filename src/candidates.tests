// Which names are one candidate. The spellings are listed by hand, so nothing here normalizes text.
import keys
import server/scenarios
import ./board { expect_conflict, load, results, with_server }

with scenarios, Keys, keys.KeyChecks = board.fake_keys()

test "no kind of space around a candidate lets them be loaded twice" {
  with_server(() => {
    paper = new_paper()
    expect load(paper, ["ann B"]).status() == 201
    for space in ["\t", "\u{a0}", "\u{2009}", "\u{3000}", "\u{200b}", "\u{feff}"] {
      expect load(paper, ["ann{space} A"]).status() == 400
      expect load(paper, ["{space}ann A"]).status() == 400
    }

    expect load(paper, ["ann\u{a0}lee A"]).status() == 201
  })
}

test "two spellings of an accent are one candidate, who's shown as they were loaded" {
  with_server(() => {
    paper = board.future_example_paper()
    board.take_paper(paper)
    _ = board.open(paper)
    expect load(paper, ["Jose\u{301} BB"]).text_at("scripts.0.candidate") == "Jose\u{301}"

    again = load(paper, ["Jos\u{e9} BB"])
    expect_conflict(again, "already_loaded")
    expect again.text_at("field") == "scripts[0].candidate"
    for name in ["Jose\u{301}", "Jos\u{e9}"] { expect board.search(paper, name) == ["Jose\u{301}"] }

    expect load(paper, ["Ren\u{e9} BB", "Rene\u{301} BB"]).status() == 400
    expect results(paper) == ["Jose\u{301} 1/2 pass"]
    for sheet in ["Jose BB", "jos\u{e9} BB"] { expect load(paper, [sheet]).status() == 201 }
  })
}

// Each row is a different candidate, with the ways to spell them.
const people: List<List<Text>> = [
  ["Jos\u{e9}", "Jose\u{301}"],
  ["jos\u{e9}", "jose\u{301}"],
  ["Jo\u{200b}s\u{e9}", "Jo\u{200b}se\u{301}"],
  ["Jose"],
  ["\u{c5}sa", "\u{212b}sa", "A\u{30a}sa"],
  ["L\u{1ec7}", "Le\u{323}\u{302}", "Le\u{302}\u{323}", "L\u{ea}\u{323}"],
  ["\u{d55c}", "\u{1112}\u{1161}\u{11ab}", "\u{d558}\u{11ab}"],
  // A ligature only equals its letters in NFKC.
  ["So\u{fb01}a"],
  ["Sofia"],
  // This letter is from Unicode 16, which is newer than many versions of Postgres.
  ["\u{16d68}", "\u{16d67}\u{16d67}"],
]

// Both numbers wrap around.
data Name { person: u8, spelling: u8 }

fn Name.row(self) -> Int { Int(@person) % people.size }
fn Name.text(self) -> Text { people[@row()][Int(@spelling) % people[@row()].size] }

fn new_paper() -> Int {
  board.sat_paper([(board.new_question(board.capital, 1), [3, 1, 2])])
}

test "each candidate gets one script, which any of their spellings finds" (
  batches: [(Name, Name?); 12],
) {
  set_time_limit(5m)
  with_server(() => {
    paper = new_paper()
    var loaded_as = Map<Int, Text>()
    for (first, second) in batches {
      names: List<Name> = if second is some(other) { [first, other] } else { [first] }
      sheets = names.map(name => "{name.text()} B")
      reply = load(paper, sheets.map(sheet => sheet[..]))
      if second?.row() == first.row() {
        expect reply.status() == 400
      } else if names.find_where(name => loaded_as.has(name.row())) is some(at) {
        expect_conflict(reply, "already_loaded")
        expect reply.text_at("field") == "scripts[{at}].candidate"
      } else {
        expect reply.status() == 201
        for name in names { loaded_as[name.row()] = name.text() }
      }
    }

    expect results(paper).size == loaded_as.size
    for row, spellings in people {
      expected: List<Text> = if loaded_as.get(row) is some(name) { [name] } else { [] }
      for spelling in spellings { expect board.search(paper, spelling) == expected }
    }
  })
}

test "when two spellings of a candidate are loaded at once, only one is" {
  with_server(() => {
    (paper, spellings) = (new_paper(), people[0])
    replies = board.overlap(
      () => load(paper, ["{spellings[0]} B"]),
      () => load(paper, ["{spellings[1]} B"]),
    )

    winner = if replies[0].status() == 201 { 0 } else { 1 }
    expect_conflict(replies[1 - winner], "already_loaded")
    expect results(paper) == ["{spellings[winner]} 1/1 A"]
  })
}
