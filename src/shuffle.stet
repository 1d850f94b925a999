// A rearrangement of a question's choices. It says in which order a paper prints them, and also how
// a duplicate's choices pair up with those of the question that it was merged into.

import random

// A paper gives each choice a letter.
pub const max_choices = 26

// Choices are numbered from 1, in the order that their author wrote them. So are places.
pub type Choice = Int where 1 <= it <= max_choices

// The choice at each place.
pub type Shuffle { pub readonly choices: List<Choice> }
  claim is_one_to_one(@choices)

// The numbers all differ, and run from 1 to the list's size. So each of those is there exactly
// once.
pub spec fn is_one_to_one(numbers: [Int]) -> Bool {
  numbers.size <= max_choices
    and (every at in 0..numbers.size { 1 <= numbers[at] <= numbers.size })
    and every at in 0..numbers.size {
      every other in 0..at { numbers[at] != numbers[other] }
    }
}

pub fn Shuffle.from_numbers(numbers: [Int]) -> Shuffle? {
  claim (result is not none) == is_one_to_one(numbers)
  claim if result is some(order) { order.choices == numbers }

  if numbers.size > max_choices { return none }
  var choices = List<Choice>()
  for at, number in numbers {
    if not (1 <= number <= numbers.size) or numbers[..at].has(number) { return none }
    choices.push(number)
  }

  Shuffle { choices }
}

// In JSON and in the database, it's a list of numbers.
pub Shuffle is StandIn {
  rejection = "must have each choice's number exactly once"
  fn stand_in(self) -> List<Int> { @choices.map(choice => Int(choice)) }
  fn from_stand_in(take numbers: List<Int>) -> Shuffle? { Shuffle.from_numbers(numbers) }
}

pub fn Shuffle.unshuffled(count: Size) -> Shuffle {
  require count <= max_choices
  claim result.choices.size == count
  claim every at in 0..count { result.choices[at] == at + 1 }

  Shuffle { choices: List.filled_by(count, at => at + 1) }
}

pub fn Shuffle.count(self) -> Size { @choices.size }

pub fn Shuffle.choice_at(self, place: Choice) -> Choice {
  require place <= @count()

  @choices[place - 1]
}

pub fn Shuffle.place_of(self, choice: Choice) -> Choice {
  require choice <= @count()
  claim result <= @count() and @choices[result - 1] == choice
  claim never panics

  proof has_every_choice(self)
  1 + (@choices.find(choice) else panic("a shuffle has every choice"))
}

pub proof fn has_every_choice(order: Shuffle) {
  claim every choice in 1..=order.choices.size { order.choices.has(choice) }

  pigeonhole_in_range(order.choices, choice => choice, 1, order.choices.size + 1)
}

// Puts each choice's partner in its place.
pub fn Shuffle.translated(self, pairing: Shuffle) -> Shuffle {
  require @count() == pairing.count()
  claim result.count() == @count()
  claim every at in 0..@count() { result.choices[at] == pairing.choices[@choices[at] - 1] }

  Shuffle { choices: @choices.map(choice => pairing.choice_at(choice)) }
}

// Draws an order that isn't among `used`, unless they all are.
pub fn Shuffle.fresh(count: Size, used: [Shuffle], edit rng: random.Rng) -> Shuffle {
  require count <= max_choices

  avoided = Set.of(used.map(order => copy order.choices))
  can_avoid = has_more_orders_than(count, avoided.size)
  var choices = Shuffle.unshuffled(count).choices
  loop {
    rng.shuffle(edit choices)
    if can_avoid and avoided.has(choices) { continue }
    return Shuffle.from_numbers(choices.map(choice => Int(choice)))
      else panic("shuffling keeps every choice")
  }
}

// It stops early, since the factorial of 26 doesn't fit in an Int.
fn has_more_orders_than(count: Size, limit: Size) -> Bool {
  var orders = 1
  for factor in 2..=count {
    if orders > limit { break }
    orders *= factor
  }

  orders > limit
}
