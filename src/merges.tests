// Which choices a merge may pair.
import keys
import random
import server/scenarios
import ./board { apply, chief, expect_conflict, merge, new_question, preview, with_server }

with scenarios, Keys, keys.KeyChecks = board.fake_keys()

fn made_pairing(body: Str) -> Text {
  made = apply(body)
  expect made.status() == 201
  made.json_at("correction.change.pairing")
}

test "trailing spaces don't let a merge cross two choices" {
  with_server(() => {
    board.loaded_capital_paper()
    survivor = new_question(["Paris", "Lyon ", "Nice "], 1)
    expect_conflict(preview(merge(1, survivor, [1, 3, 2])), "unpaired")
    expect_conflict(apply(merge(1, survivor, [1, 3, 2])), "unpaired")

    expect made_pairing(merge(1, survivor)) == "[1,2,3]"
    expect chief().get("/questions/{survivor}").json_at("choices") == `["Paris","Lyon ","Nice "]`
    expect board.report_lines(apply(board.rekey(survivor, 2)))
      == ["paper 1 rescored [1] of 2", "ann 0/1 fail -> 1/1 pass"]
  })
}

test "nor does another spelling of an accent" {
  with_server(() => {
    duplicate = new_question(["ol\u{e9}", "caf\u{e9}", "th\u{e9}"], 1)
    survivor = new_question(["ol\u{e9}", "the\u{301}", "cafe\u{301}"], 1)
    expect_conflict(apply(merge(duplicate, survivor, [1, 2, 3])), "unpaired")
    expect made_pairing(merge(duplicate, survivor)) == "[1,3,2]"
  })
}

test "an earlier duplicate's words are compared in the same way" {
  with_server(() => {
    board.loaded_capital_paper()
    survivor = new_question(["Paris.", "Lyon.", "Nice."], 1)
    expect apply(board.previewed(merge(1, survivor, [1, 2, 3]))).status() == 201

    next = new_question(["Paris", "Nice ", "Lyon "], 1)
    expect_conflict(preview(merge(survivor, next, [1, 2, 3])), "unpaired")
    expect preview(merge(survivor, next, [1, 3, 2])).status() == 200
  })
}

test "choices of one question that differ only by a space are compared exactly" {
  with_server(() => {
    (duplicate, survivor) = (new_question(["x", " x", "y"], 1), new_question([" x", "x", "y"], 2))
    expect_conflict(apply(merge(duplicate, survivor, [1, 2, 3])), "unpaired")
    expect made_pairing(merge(duplicate, survivor)) == "[2,1,3]"
  })
}

// ## Generated merges
// The model only proposes true pairings. Here the chief examiner pairs choices at random.

// A question in the bank. Each choice has all the cities that a candidate may have picked it as.
data Family { id: Int, choices: List<Set<Text>> }

const paddings: [Str] = ["", "", " ", "\t\n", "\u{a0}", "\u{3000}", "\u{200b}", "\u{feff} "]

// Returns one of the ways to write the city that a reader can't tell apart.
fn respelt(city: Str, edit rng: random.Rng) -> Text {
  letters = city.replace("\u{e8}", if rng.below(2) == 0 { "\u{e8}" } else { "e\u{300}" })
  "{paddings[rng.below(paddings.size)]}{letters}{paddings[rng.below(paddings.size)]}"
}

// Every key is the first choice, so only their words can keep two of these from being merged.
fn new_family(edit rng: random.Rng) -> Family {
  var cities: List<Str> = ["Lyon", "Nice", "S\u{e8}te", "Al\u{e8}s", "Pau"]
  rng.shuffle(edit cities)
  choices: List<Str> = ["Paris", cities[0], cities[1]]
  var written = List<Text>()
  for city in choices { written.push(respelt(city, edit rng)) }
  id = new_question(written.map(words => words[..]), 1)
  Family { id, choices: choices.map(city => Set.of([Text(city)])) }
}

// Some key would mark two candidates differently, though they picked the same city.
fn Family.is_unfair(self) -> Bool { @choices[1].has_any(@choices[2]) }

test "however questions are merged, the same words always stand for the same choice" (seed: u32) {
  set_time_limit(5m)
  with_server(() => {
    var rng = random.new(seed), bank = List<Family>()
    for _ in 0..8 { bank.push(new_family(edit rng)) }

    for _ in 0..12 {
      rng.shuffle(edit bank)
      duplicate = bank.pop() else break
      var merged = copy (bank.first() else break)
      pairing: List<Int> = if rng.below(2) == 0 { [1, 2, 3] } else { [1, 3, 2] }
      for at, partner in pairing { merged.choices[partner - 1].add_all(duplicate.choices[at]) }

      body = merge(duplicate.id, merged.id, pairing)
      (previewed, made) = board.preview_and_apply(body)
      if merged.is_unfair() {
        expect_conflict(made, "unpaired")
        expect previewed.body == made.body
        bank.push(duplicate)
      } else {
        expect previewed.status() == 200 and made.status() == 201
        bank[0] = merged
      }
    }
  })
}
