// Merging a duplicate into its survivor.
import keys
import random
import server/scenarios
import ./board {
  apply, capital, chief, expect_conflict, hire, history, key_letters, load, loaded_city_papers,
  merge, new_paper, new_question, passage_body, preview, previewed, question_body, rekey,
  rekeyed_city_report, report_lines, sat_paper, with_server, withdraw,
}

with scenarios, Keys, keys.KeyChecks = board.fake_keys()

// ## What a merge does

test "a merge moves no grade, and later corrections reach the duplicate's past papers" {
  with_server(() => {
    loaded_city_papers()
    survivor = new_question(["Nizza", "Paris", "Lyon"], 3)
    booklet = chief().get("/papers/1").json_at("booklet")
    expect report_lines(apply(previewed(merge(1, survivor, [2, 3, 1])))) == [
      "paper 1 rescored [1] of 3",
      "paper 2 rescored [2] of 2",
      "paper 3 question_replaced [1] of 0",
    ]
    expect chief().get("/papers/1").json_at("booklet") == booklet
    expect chief().get("/papers/3").text_at("booklet.questions.0.choices.1.text") == "Nizza"
    expect key_letters(3) == "AA"

    last = new_question(["Lyon", "Nizza", "Paris"], 1)
    expect apply(merge(survivor, last)).json_at("correction.change.pairing") == "[2,3,1]"
    expect report_lines(apply(rekey(last, 3))) == rekeyed_city_report
    expect chief().get("/scripts/3").text_at("answers.0.picked.text") == "Nice"

    _ = apply(withdraw(last))
    expect history(1) == ["1/2 B", "1/2 B", "1/2 B", "2/2 A", "1/1 A"]
  })
}

test "a paper that had both duplicates keeps both if it was taken, and otherwise one" {
  with_server(() => {
    (duplicate, survivor) = (new_question(["no", "yes"], 2), new_question(["yes", "no"], 1))
    both: List<(Int, List<Int>)> = [(duplicate, [1, 2]), (survivor, [1, 2])]
    _ = load(sat_paper(both), ["ann AB"])
    _ = new_paper(both)

    merged = report_lines(apply(merge(duplicate, survivor)))
    expect merged == ["paper 1 rescored [1] of 1", "paper 2 question_removed [1] of 0"]
    expect report_lines(apply(rekey(survivor, 2)))
      == ["paper 1 rescored [1, 2] of 1", "ann 0/2 U -> 2/2 A", "paper 2 rekeyed [1] of 0"]
  })
}

test "a merged question can't be corrected or set again, and its survivor can't be reworded" {
  with_server(() => {
    (duplicate, survivor) = (new_question(capital, 1), new_question(capital, 1))
    expect apply(merge(duplicate, survivor)).status() == 201
    for body in [rekey(duplicate, 2), withdraw(duplicate), merge(survivor, duplicate)] {
      expect_conflict(apply(body), "merged")
    }

    expect chief().post("/papers", board.paper_body([(duplicate, [1, 2, 3])])).status() == 400
    expect chief().put("/questions/{survivor}", question_body(capital, 2)).status() == 409
  })
}

test "a merge locks its survivor's passage, and a preview or a refused merge doesn't" {
  with_server(() => {
    board.loaded_capital_paper()
    al = hire("al", :author)
    _ = al.post("/passages", passage_body("The capital is Paris"))
    _ = al.post("/questions", question_body(capital, 1, passage: 1))

    expect preview(merge(1, 2)).status() == 200
    expect apply(merge(1, 2, [1, 3, 2])).status() == 409
    expect al.put("/passages/1", passage_body("It's Paris")).status() == 200

    expect apply(merge(1, 2)).status() == 201
    expect_conflict(al.put("/passages/1", passage_body("It's Lyon")), "locked")
    expect al.get("/passages/1").json_at("is_locked") == "true"
  })
}

test "a survivor's new key reaches a duplicate that's on no paper, and doesn't lock its passage" {
  with_server(() => {
    board.loaded_capital_paper()
    for _ in 0..2 { _ = new_question(["a", "b"], 1, board.new_passage()) }
    expect apply(merge(2, 3)).status() == 201
    made = apply(rekey(3, 2))
    expect made.status() == 201 and made.json_at("papers") == "[]"

    for id in [2, 3] {
      question = chief().get("/questions/{id}")
      expect question.int_at("key") == 2 and question.json_at("is_locked") == "true"
    }

    expect chief().put("/passages/1", passage_body("The sun")).status() == 200
    expect_conflict(chief().put("/passages/2", passage_body("The sun")), "locked")
  })
}

// ## Which choices it may pair

test "a merge is refused unless the choices pair up and the keys agree" {
  with_server(() => {
    survivor = new_question(capital, 1)
    expect_conflict(apply(merge(new_question(["Paris", "Lyon"], 1), survivor)), "unpaired")

    reworded = new_question(["Lione", "Parigi", "Nizza"], 2)
    expect_conflict(apply(merge(reworded, survivor)), "unpaired")
    expect_conflict(apply(merge(reworded, survivor, [2, 1, 2])), "unpaired")
    expect_conflict(apply(merge(reworded, survivor, [1, 2, 3])), "keys_disagree")
    expect apply(merge(survivor, survivor)).status() == 400
    expect chief().get("/corrections").int_at("items.size") == 0
  })
}

test "a merge can't turn Lyon into Nice by way of a translation" {
  with_server(() => {
    (french, italian) = (new_question(capital, 1), new_question(["Parigi", "Lione", "Nizza"], 1))
    expect apply(previewed(merge(french, italian, [1, 2, 3]))).status() == 201

    again = new_question(capital, 1)
    (duplicate, survivor) = each((italian, again), (again, italian))
    expect apply(merge(duplicate, survivor, [1, 3, 2])).status() == 409
    expect apply(previewed(merge(duplicate, survivor, [1, 2, 3]))).status() == 201
  })
}

fn made_pairing(body: Str) -> Text {
  made = apply(body)
  expect made.status() == 201
  made.json_at("correction.change.pairing")
}

test "trailing spaces don't let a merge cross two choices" {
  with_server(() => {
    board.loaded_capital_paper()
    survivor = new_question(["Paris", "Lyon ", "Nice "], 1)
    expect_conflict(preview(merge(1, survivor, [1, 3, 2])), "unpaired")
    expect_conflict(apply(merge(1, survivor, [1, 3, 2])), "unpaired")

    expect made_pairing(merge(1, survivor)) == "[1,2,3]"
    expect chief().get("/questions/{survivor}").json_at("choices") == `["Paris","Lyon ","Nice "]`
    expect report_lines(apply(rekey(survivor, 2)))
      == ["paper 1 rescored [1] of 2", "ann 0/1 fail -> 1/1 pass"]
  })
}

test "nor does another spelling of an accent" {
  with_server(() => {
    duplicate = new_question(["ol\u{e9}", "caf\u{e9}", "th\u{e9}"], 1)
    survivor = new_question(["ol\u{e9}", "the\u{301}", "cafe\u{301}"], 1)
    expect_conflict(apply(merge(duplicate, survivor, [1, 2, 3])), "unpaired")
    expect made_pairing(merge(duplicate, survivor)) == "[1,3,2]"
  })
}

test "an earlier duplicate's words are compared in the same way" {
  with_server(() => {
    board.loaded_capital_paper()
    survivor = new_question(["Paris.", "Lyon.", "Nice."], 1)
    expect apply(previewed(merge(1, survivor, [1, 2, 3]))).status() == 201

    next = new_question(["Paris", "Nice ", "Lyon "], 1)
    expect_conflict(preview(merge(survivor, next, [1, 2, 3])), "unpaired")
    expect preview(merge(survivor, next, [1, 3, 2])).status() == 200
  })
}

test "choices of one question that differ only by a space are compared exactly" {
  with_server(() => {
    (duplicate, survivor) = (new_question(["x", " x", "y"], 1), new_question([" x", "x", "y"], 2))
    expect_conflict(apply(merge(duplicate, survivor, [1, 2, 3])), "unpaired")
    expect made_pairing(merge(duplicate, survivor)) == "[2,1,3]"
  })
}

// ## Generated merges
// The model only proposes true pairings. Here the chief examiner pairs choices at random.

// A question in the bank. Each choice has all the cities that a candidate may have picked it as.
data Family { id: Int, choices: List<Set<Text>> }

const paddings: [Str] = ["", "", " ", "\t\n", "\u{a0}", "\u{3000}", "\u{200b}", "\u{feff} "]

// Returns one of the ways to write the city that a reader can't tell apart.
fn respelt(city: Str, edit rng: random.Rng) -> Text {
  letters = city.replace("\u{e8}", if rng.below(2) == 0 { "\u{e8}" } else { "e\u{300}" })
  "{paddings[rng.below(paddings.size)]}{letters}{paddings[rng.below(paddings.size)]}"
}

// Every key is the first choice, so only their words can keep two of these from being merged.
fn new_family(edit rng: random.Rng) -> Family {
  var cities: List<Str> = ["Lyon", "Nice", "S\u{e8}te", "Al\u{e8}s", "Pau"]
  rng.shuffle(edit cities)
  choices: List<Str> = ["Paris", cities[0], cities[1]]
  var written = List<Text>()
  for city in choices { written.push(respelt(city, edit rng)) }
  id = new_question(written.map(words => words[..]), 1)
  Family { id, choices: choices.map(city => Set.of([Text(city)])) }
}

// Some key would mark two candidates differently, though they picked the same city.
fn Family.is_unfair(self) -> Bool { @choices[1].has_any(@choices[2]) }

test "however questions are merged, the same words always stand for the same choice" (seed: u32) {
  set_time_limit(5m)
  with_server(() => {
    var rng = random.new(seed), bank = List<Family>()
    for _ in 0..8 { bank.push(new_family(edit rng)) }

    for _ in 0..12 {
      rng.shuffle(edit bank)
      duplicate = bank.pop() else break
      var merged = copy (bank.first() else break)
      pairing: List<Int> = if rng.below(2) == 0 { [1, 2, 3] } else { [1, 3, 2] }
      for at, partner in pairing { merged.choices[partner - 1].add_all(duplicate.choices[at]) }

      body = merge(duplicate.id, merged.id, pairing)
      (previewed, made) = board.preview_and_apply(body)
      if merged.is_unfair() {
        expect_conflict(made, "unpaired")
        expect previewed.body == made.body
        bank.push(duplicate)
      } else {
        expect previewed.status() == 200 and made.status() == 201
        bank[0] = merged
      }
    }
  })
}
