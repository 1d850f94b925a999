// The model only proposes true pairings. Here the chief examiner pairs choices at random.
import keys
import random
import server/scenarios
import ./board { apply, chief, with_server }

with scenarios, Keys, keys.KeyChecks = board.fake_keys()

// A question in the bank. Each choice has all the words that a candidate may have picked it by.
data Family { id: Int, choices: List<Set<Text>> }

// Every key is the first choice, so only their words can keep two of these from being merged.
fn new_family(edit rng: random.Rng) -> Family {
  var cities: List<Str> = ["Lyon", "Nice", "Metz", "Caen", "Pau"]
  rng.shuffle(edit cities)
  choices: List<Str> = ["Paris", cities[0], cities[1]]
  Family { id: board.new_question(choices, 1), choices: choices.map(city => Set.of([Text(city)])) }
}

// Some key would mark two candidates differently, though they picked the same words.
fn Family.is_unfair(self) -> Bool { @choices[1].has_any(@choices[2]) }

test "however questions are merged, the same words always stand for the same choice" (seed: u32) {
  set_time_limit(5m)
  with_server(() => {
    var rng = random.new(seed), bank = List<Family>()
    for _ in 0..8 { bank.push(new_family(edit rng)) }

    for _ in 0..12 {
      rng.shuffle(edit bank)
      duplicate = bank.pop() else break
      var merged = copy (bank.first() else break)
      pairing: List<Int> = if rng.below(2) == 0 { [1, 2, 3] } else { [1, 3, 2] }
      for at, partner in pairing { merged.choices[partner - 1].add_all(duplicate.choices[at]) }

      body = board.merge(duplicate.id, merged.id, pairing)
      (preview, made) = (chief().post("/corrections/preview", body), apply(body))
      if merged.is_unfair() {
        expect made.status() == 409 and made.text_at("code") == "unpaired"
        expect preview.body == made.body
        bank.push(duplicate)
      } else {
        expect preview.status() == 200 and made.status() == 201
        bank[0] = merged
      }
    }
  })
}
