// What the chief examiner can do to a question, and what that does to the question itself and to a
// future paper.
import json { Json }
import sql { Row }
import ./access { QuestionId }
import ./shuffle { Choice, Shuffle }

pub data NewKey { key: Choice }

// `pairing` has the survivor's choice for each of the duplicate's.
pub data Merge { into: QuestionId, pairing: Shuffle }

pub type Change = rekey(NewKey) | withdraw | merge(Merge)
pub Change is Json { tag = :member("kind") }

// ## A question

// The part of a question that a correction can change. A duplicate that has been merged keeps its
// own choices and key, since past papers printed it, and follows its survivor by `pairing`.
pub data Standing is Row {
  id: QuestionId,
  key: Choice,
  is_withdrawn: Bool,
  merged_into: QuestionId? = none,
  pairing: Shuffle? = none,
}

// `change` is made either to this question or to its survivor, and is in terms of that one's
// choices.
pub fn Standing.after(self, change: Change) -> Standing {
  claim result.id == @id

  // Just the choice that stands for the new key earns the mark, and nothing else changes.
  claim if change is :rekey(new) {
    result == Standing { ..self, key: result.key } and every choice: Choice {
      (choice == result.key) == (@partner(choice) == some(new.key))
    }
  }

  // A withdrawn question counts for nobody, but keeps its key, its pairing and its survivor.
  claim if change is :withdraw {
    result.counted_key() is none and result == Standing { ..self, is_withdrawn: true }
  }

  // A merge changes nobody's marks, and each choice follows its partner to the new survivor.
  claim if change is :merge(merge) {
    result.counted_key() == @counted_key()
      and result.key == @key
      and result.merged_into == some(merge.into)
      and result.pairing is not none
      and every choice: Choice {
        if @partner(choice) is some(partner) {
          result.partner(choice) == merge.pairing.choices.get(partner - 1)
        }
      }
  }

  match change {
    :rekey(new) => Standing {
      ..self,
      key: @pairing.map(pairing => pairing.place_of(new.key)) else new.key,
    }
    :withdraw => Standing { ..self, is_withdrawn: true }
    :merge(merge) => {
      pairing = @pairing.map(earlier => earlier.translated(merge.pairing)) else merge.pairing
      Standing { ..self, merged_into: merge.into, pairing }
    }
  }
}

// The survivor's choice that one of this question's stands for.
spec fn Standing.partner(self, choice: Choice) -> Choice? {
  if @pairing is some(pairing) { pairing.choices.get(choice - 1) } else { choice }
}

// The key that scripts are marked by, which is none once the question counts for nobody.
pub fn Standing.counted_key(self) -> Choice? {
  claim (result is none) == @is_withdrawn
  claim if result is some(key) { key == @key }

  if @is_withdrawn { none } else { @key }
}

// The two would give the same marks to a candidate who picked the same thing on each.
spec fn Standing.follows(self, survivor: Standing) -> Bool {
  @merged_into == some(survivor.id)
    and @pairing is not none
    and survivor.pairing is none
    and @is_withdrawn == survivor.is_withdrawn
    and @partner(@key) == some(survivor.key)
}

// Nobody is marked differently because their paper had the duplicate.
pub proof fn a_duplicate_keeps_up(duplicate: Standing, survivor: Standing, change: Change) {
  require duplicate.follows(survivor), change is not :merge(_)
  require if change is :rekey(new) {
    duplicate.pairing is some(pairing) and new.key <= pairing.count()
  }

  claim duplicate.after(change).follows(survivor.after(change))
}

// That's still so once the survivor has been merged into another, whose key agrees.
pub proof fn a_duplicate_moves_on(
  duplicate: Standing,
  survivor: Standing,
  next: Standing,
  merge: Merge,
) {
  require duplicate.follows(survivor)
  require duplicate.pairing is some(pairing) and pairing.count() == merge.pairing.count()
  claim if survivor.after(:merge(merge)).follows(next) {
    duplicate.after(:merge(merge)).follows(next)
  }
}

// ## A future paper

// A question on a paper. Its number is its position in the paper's list.
pub data Slot is Row { question_id: QuestionId, choice_order: Shuffle }

// Returns a future paper's questions, once `change` has been made to the question `id`.
pub fn repaired(slots: [Slot], id: QuestionId, change: Change) -> List<Slot> {
  claim if change is :rekey(_) { result == slots }
  claim if change is :withdraw {
    every slot in result { slot.question_id != id and slots.has(slot) }
  }

  // No other question is lost, or has its choices moved.
  claim every slot in slots {
    if slot.question_id != id { result.has(slot) }
  }

  // The survivor takes the duplicate's place, with each partner under the same letter.
  claim if change is :merge(merge) and not slots.any(slot => slot.question_id == merge.into) {
    result.size == slots.size and every at in 0..slots.size {
      if slots[at].question_id == id {
        takes_over(result[at], slots[at], merge)
      } else {
        result[at] == slots[at]
      }
    }
  }

  // Nobody is asked the same thing twice.
  claim if change is :merge(merge) and slots.any(slot => slot.question_id == merge.into) {
    every slot in result { slot.question_id != id and slots.has(slot) }
  }

  claim if asks_each_once(slots) { asks_each_once(result) }

  // When the question is removed, the others close the gap in the order that they had.
  claim if removes(change, slots) and asks_each_once(slots) {
    every at in 0..slots.size {
      if slots[at].question_id == id { result == slots[..at] + slots[at + 1..] }
    }
  }

  claim if slots.all(slot => slot.question_id != id) { result == slots }

  match change {
    :rekey(_) => copy slots
    :merge(merge) if not slots.any(slot => slot.question_id == merge.into) => slots.map(slot => {
      if slot.question_id != id { return copy slot }
      Slot { question_id: merge.into, choice_order: slot.choice_order.translated(merge.pairing) }
    })
    :withdraw | :merge(_) => slots.filter(slot => slot.question_id != id)
  }
}

spec fn asks_each_once(slots: [Slot]) -> Bool { slots.all_distinct(slot => slot.question_id) }

spec fn removes(change: Change, slots: [Slot]) -> Bool {
  change is :withdraw
    or (change is :merge(merge) and slots.any(slot => slot.question_id == merge.into))
}

spec fn takes_over(new: Slot, replaced: Slot, merge: Merge) -> Bool {
  (order, before) = (new.choice_order.choices, replaced.choice_order.choices)
  new.question_id == merge.into
    and order.size == before.size
    and every at in 0..order.size { merge.pairing.choices.get(before[at] - 1) == some(order[at]) }
}
