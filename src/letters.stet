// The letters that a paper prints beside its choices, and the way back from a letter to a choice.
import json { Json }
import ./shuffle { Choice, Shuffle }

pub type Letter = Char where it is 'A'..='Z', "must be a capital letter"

pub data Printed is Json { letter: Letter, text: Text }

fn letter_at(place: Choice) -> Letter {
  claim Int(result) == 64 + place

  Char(u8(64 + place))
}

pub fn letter_of(order: Shuffle, choice: Choice) -> Letter {
  require choice <= order.count()
  claim choice_under(order, result) == some(choice)

  letter_at(order.place_of(choice))
}

// Returns none if the question has too few choices to use that letter.
pub fn choice_under(order: Shuffle, letter: Letter) -> Choice? {
  claim (result is not none) == (Int(letter) - 64 <= order.count())
  claim if result is some(choice) { choice == order.choices[Int(letter) - 65] }

  place = Int(letter) - Int('A') + 1
  if place <= order.count() { order.choice_at(place) } else { none }
}

// `choices` are in their author's order, and the result is in the paper's.
pub fn print(choices: [Text], order: Shuffle) -> List<Printed> {
  require choices.size == order.count()
  claim result.size == choices.size

  // The letters run from A, with none repeated or skipped.
  claim every at in 0..result.size { Int(result[at].letter) == Int('A') + at }

  // Every choice is there to be picked.
  claim every at in 0..choices.size { result.any(printed => printed.text == choices[at]) } by {
    shuffle.has_every_choice(order)
    prove order.choices.find(at + 1) is some(place) and result[place].text == choices[at]
  }

  // Whoever picks a letter is recorded as picking the words that were printed beside it.
  claim every printed in result {
    choice_under(order, printed.letter) is some(choice) and choices[choice - 1] == printed.text
  }

  List.filled_by(choices.size, at => {
    Printed { letter: letter_at(at + 1), text: choices[order.choice_at(at + 1) - 1] }
  })
}

// The answer at this position has a letter that its question didn't print.
pub data NotPrinted { at: Size }

// Turns a candidate's letters into the choices that they picked. A blank stays blank.
pub fn picks(orders: [Shuffle], answers: [Letter?]) -> List<Choice?> {
  require orders.size == answers.size
  claim succeeds == every at in 0..answers.size { is_printed(orders[at], answers[at]) }
  claim if succeeds {
    result.size == answers.size
      and every at in 0..answers.size { is_record_of(result[at], orders[at], answers[at]) }
  }

  var picked = List<Choice?>()
  for at, answer in answers {
    if answer is some(letter) {
      picked.push(choice_under(orders[at], letter) else fail NotPrinted { at })
    } else {
      picked.push(none)
    }
  }

  picked
}

spec fn is_printed(order: Shuffle, answer: Letter?) -> Bool {
  if answer is some(letter) { Int(letter) - 64 <= order.choices.size } else { true }
}

spec fn is_record_of(pick: Choice?, order: Shuffle, answer: Letter?) -> Bool {
  if answer is some(letter) { pick == order.choices.get(Int(letter) - 65) } else { pick is none }
}
