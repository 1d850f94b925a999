// Decides whether two questions may be merged, and which of their choices go together.
import sql { Row }
import ./shuffle { Choice, Shuffle }

// Words that a candidate may have picked a choice by.
pub data Wording is Row { words: Text, choice: Choice }

// `inherited` has the words of the duplicates that were merged into this question earlier.
pub data Keyed { choices: List<Text>, key: Choice, inherited: List<Wording> }

fn Keyed.wordings(self) -> List<Wording> {
  require @choices.size <= shuffle.max_choices
  claim result.size == @choices.size + @inherited.size and result[@choices.size..] == @inherited
  claim every at in 0..@choices.size {
    result[at].words == @choices[at] and result[at].choice == at + 1
  }

  List.filled_by(@choices.size, at => Wording { words: @choices[at], choice: at + 1 }) + @inherited
}

pub type Mismatch = different_counts | not_one_to_one | same_words_apart | keys_disagree

// Returns the survivor's choice for each of the duplicate's. That's `proposed` if it's given, and
// otherwise choices go by their words.
pub fn pair_up(duplicate: Keyed, survivor: Keyed, proposed: List<Int>?) -> Shuffle {
  require duplicate.key <= duplicate.choices.size
  claim if succeeds { may_merge(duplicate, survivor, result.choices) }
  claim if proposed is some(partners) {
    succeeds == may_merge(duplicate, survivor, partners)
      and if succeeds { result.choices == partners }
  }

  // With no pairing given, nobody's answer comes to stand for other words.
  claim if proposed is none and succeeds {
    every at in 0..duplicate.choices.size {
      survivor.choices[result.choices[at] - 1] == duplicate.choices[at]
    }
  }

  claim if proposed is none and are_true_duplicates(duplicate, survivor) { succeeds }

  if duplicate.choices.size != survivor.choices.size { fail Mismatch.different_counts }

  partners = proposed else partners_by_words(duplicate.choices, survivor.choices)
  pairing = Shuffle.from_numbers(partners) else fail Mismatch.not_one_to_one
  if pairing.count() != duplicate.choices.size { fail Mismatch.not_one_to_one }

  // A slip here would give a later key's marks to candidates who picked something else.
  theirs = survivor.wordings()
  for mine in duplicate.wordings() {
    partner = pairing.choice_at(mine.choice)
    if theirs.any(other => other.words == mine.words and other.choice != partner) {
      fail Mismatch.same_words_apart
    }
  }

  if pairing.choice_at(duplicate.key) != survivor.key { fail Mismatch.keys_disagree }
  pairing
}

// It leaves out a choice that has no match.
fn partners_by_words(duplicate: [Text], survivor: [Text]) -> List<Int> {
  duplicate.filter_map(words => survivor.find(words).map(at => at + 1))
}

// They have the same choices, in any order and each once, and their keys have the same words. No
// earlier merge has made some words stand for one of those here, and for another there.
spec fn are_true_duplicates(duplicate: Keyed, survivor: Keyed) -> Bool {
  duplicate.choices.size == survivor.choices.size
    and duplicate.choices.size <= shuffle.max_choices
    and duplicate.choices.all_distinct(words => words)
    and (every words in duplicate.choices { survivor.choices.has(words) })
    and survivor.choices.all_distinct(words => words)
    and duplicate.choices.get(duplicate.key - 1) == survivor.choices.get(survivor.key - 1)
    and every mine in duplicate.wordings() {
      every other in survivor.wordings() {
        if mine.words == other.words {
          duplicate.choices.get(mine.choice - 1) == survivor.choices.get(other.choice - 1)
        }
      }
    }
}

spec fn may_merge(duplicate: Keyed, survivor: Keyed, partners: [Int]) -> Bool {
  partners.size == duplicate.choices.size
    and partners.size == survivor.choices.size
    and shuffle.is_one_to_one(partners)
    and partners.get(duplicate.key - 1) == some(survivor.key)
    and every mine in duplicate.wordings() {
      every other in survivor.wordings() {
        if mine.words == other.words { partners.get(mine.choice - 1) == some(other.choice) }
      }
    }
}
