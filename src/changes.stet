// What the chief examiner can do to a question, and what that does to the question itself and to a
// future paper.
import json { Json }
import sql { Row }
import ./access { QuestionId }
import ./shuffle { Choice, Shuffle }

pub data NewKey { key: Choice }
pub type Change = rekey(NewKey) | withdraw
pub Change is Json { tag = :member("kind") }

// ## A question

// The part of a question that a correction can change.
pub data Standing is Row { id: QuestionId, key: Choice, is_withdrawn: Bool }

pub fn Standing.after(self, change: Change) -> Standing {
  claim result.id == @id
  claim if change is :rekey(new) {
    result.counted_key() == if @is_withdrawn { none } else { some(new.key) }
  }

  claim if change is :withdraw { result.counted_key() is none }

  match change {
    :rekey(new) => Standing { ..self, key: new.key }
    :withdraw => Standing { ..self, is_withdrawn: true }
  }
}

// The key that scripts are marked by, which is none once the question counts for nobody.
pub fn Standing.counted_key(self) -> Choice? {
  if @is_withdrawn { none } else { @key }
}

// ## A future paper

// A question on a paper. Its number is its position in the paper's list.
pub data Slot is Row { question_id: QuestionId, choice_order: Shuffle }

// Returns a future paper's questions, once `change` has been made to the question `id`.
pub fn repaired(slots: [Slot], id: QuestionId, change: Change) -> List<Slot> {
  claim if change is :rekey(_) { result == slots }
  claim if change is :withdraw {
    every slot in result { slot.question_id != id and slots.has(slot) }
  }

  // No other question is lost, or has its choices moved.
  claim every slot in slots {
    if slot.question_id != id { result.has(slot) }
  }

  match change {
    :rekey(_) => copy slots
    :withdraw => slots.filter(slot => slot.question_id != id)
  }
}
