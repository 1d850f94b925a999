// Decides whether two questions may be merged, and which of their choices go together.
import ./shuffle { Choice, Shuffle }

pub data Keyed { choices: List<Text>, key: Choice }

pub type Mismatch = different_counts | not_one_to_one | same_words_apart | keys_disagree

// Returns the survivor's choice for each of the duplicate's. That's `proposed` if it's given, and
// otherwise choices go by their words.
pub fn pair_up(duplicate: Keyed, survivor: Keyed, proposed: List<Int>?) -> Shuffle {
  require duplicate.key <= duplicate.choices.size
  claim if succeeds { may_merge(duplicate, survivor, result.choices) }
  claim if proposed is some(partners) {
    succeeds == may_merge(duplicate, survivor, partners)
      and if succeeds { result.choices == partners }
  }

  // With no pairing given, nobody's answer comes to stand for other words.
  claim if proposed is none and succeeds {
    every at in 0..duplicate.choices.size {
      survivor.choices[result.choices[at] - 1] == duplicate.choices[at]
    }
  }

  claim if proposed is none and are_true_duplicates(duplicate, survivor) { succeeds }

  if duplicate.choices.size != survivor.choices.size { fail Mismatch.different_counts }

  partners = proposed else partners_by_words(duplicate.choices, survivor.choices)
  pairing = Shuffle.from_numbers(partners) else fail Mismatch.not_one_to_one
  if pairing.count() != duplicate.choices.size { fail Mismatch.not_one_to_one }

  // A slip here would give a later key's marks to candidates who picked something else.
  for at, words in duplicate.choices {
    if survivor.choices.has(words) and survivor.choices[pairing.choices[at] - 1] != words {
      fail Mismatch.same_words_apart
    }
  }

  if pairing.choice_at(duplicate.key) != survivor.key { fail Mismatch.keys_disagree }
  pairing
}

// It leaves out a choice that has no match.
fn partners_by_words(duplicate: [Text], survivor: [Text]) -> List<Int> {
  duplicate.filter_map(words => survivor.find(words).map(at => at + 1))
}

// They have the same choices, in any order and each once, and their keys have the same words.
spec fn are_true_duplicates(duplicate: Keyed, survivor: Keyed) -> Bool {
  duplicate.choices.size == survivor.choices.size
    and duplicate.choices.size <= shuffle.max_choices
    and duplicate.choices.all_distinct(words => words)
    and (every words in duplicate.choices { survivor.choices.has(words) })
    and survivor.choices.all_distinct(words => words)
    and duplicate.choices.get(duplicate.key - 1) == survivor.choices.get(survivor.key - 1)
}

spec fn may_merge(duplicate: Keyed, survivor: Keyed, partners: [Int]) -> Bool {
  partners.size == duplicate.choices.size
    and partners.size == survivor.choices.size
    and shuffle.is_one_to_one(partners)
    and partners.get(duplicate.key - 1) == some(survivor.key)
    and every at in 0..partners.size {
      if survivor.choices.has(duplicate.choices[at]) {
        survivor.choices[partners[at] - 1] == duplicate.choices[at]
      }
    }
}
