// Decides whether two questions may be merged, and which of their choices go together.
import sql { Row }
import ./shuffle { Choice, Shuffle }
import ./spelling

// Words that a candidate may have picked a choice by.
pub data Wording is Row { words: Text, choice: Choice }

// `inherited` has the words of the duplicates that were merged into this question earlier.
pub data Keyed { choices: List<Text>, key: Choice, inherited: List<Wording> }

// A wording with its plain form, which is too slow to work out for each comparison.
type Spelt { words: Text, plain: Text, choice: Choice }
  claim @plain == spelling.plain(@words)

fn spelt(words: Str, choice: Choice) -> Spelt {
  claim result.words == words and result.choice == choice

  Spelt { words, plain: spelling.plain(words), choice }
}

// The question's own choices come first.
fn Keyed.wordings(self) -> List<Spelt> {
  require @choices.size <= shuffle.max_choices
  claim result.size == @choices.size + @inherited.size
  claim every at in 0..@choices.size { result[at] == spelt(@choices[at], at + 1) }
  claim every at in 0..@inherited.size {
    result[@choices.size + at] == spelt(@inherited[at].words, @inherited[at].choice)
  }

  List.filled_by(@choices.size, at => spelt(@choices[at], at + 1))
    + @inherited.map(each => spelt(each.words, each.choice))
}

pub type Mismatch = different_counts | not_one_to_one | same_words_apart | keys_disagree

// Returns the survivor's choice for each of the duplicate's. That's `proposed` if it's given, and
// otherwise choices go by their words.
pub fn pair_up(duplicate: Keyed, survivor: Keyed, proposed: List<Int>?) -> Shuffle {
  require duplicate.key <= duplicate.choices.size
  claim if succeeds { may_merge(duplicate, survivor, result.choices) }
  claim if proposed is some(partners) {
    succeeds == may_merge(duplicate, survivor, partners)
      and if succeeds { result.choices == partners }
  }

  // With no pairing given, nobody's answer comes to stand for other words.
  claim if proposed is none and succeeds { keeps_the_words(duplicate, survivor, result.choices) }

  // None has to be given if the words say which it is.
  claim every partners: List<Int> {
    if proposed is none
        and may_merge(duplicate, survivor, partners)
        and keeps_the_words(duplicate, survivor, partners) {
      succeeds
    }
  }

  if duplicate.choices.size != survivor.choices.size { fail Mismatch.different_counts }

  (ours, theirs) = (duplicate.wordings(), survivor.wordings())
  partners = proposed else partners_by_words(ours, theirs, duplicate.choices.size)

  // Only one pairing can keep every choice's words, and that's the one that was found.
  prove every fitting: List<Int> {
    if proposed is none
        and may_merge(duplicate, survivor, fitting)
        and keeps_the_words(duplicate, survivor, fitting) {
      partners == fitting
    }
  } by {
    prove every at in 0..partners.size { partners[at] == fitting[at] }
  }

  pairing = Shuffle.from_numbers(partners) else fail Mismatch.not_one_to_one
  if pairing.count() != duplicate.choices.size { fail Mismatch.not_one_to_one }

  // A slip here would give a later key's marks to candidates who picked something else.
  for mine in ours {
    partner = pairing.choice_at(mine.choice)
    if theirs.any(other => other.choice != partner and reads_alike(mine, other, ours, theirs)) {
      fail Mismatch.same_words_apart
    }
  }

  if pairing.choice_at(duplicate.key) != survivor.key { fail Mismatch.keys_disagree }
  pairing
}

// It goes by the first `count` of each, which are their own choices, and leaves out one that has no
// match.
fn partners_by_words(ours: [Spelt], theirs: [Spelt], count: Size) -> List<Int> {
  require count <= ours.size, count <= theirs.size
  claim result.size == count or any at in 0..count {
    every other in 0..count { not are_same(ours[at], theirs[other], ours, theirs) }
  }

  claim if result.size == count {
    every at in 0..count {
      1 <= result[at] <= count and are_same(ours[at], theirs[result[at] - 1], ours, theirs)
    }
  }

  ours[..count].filter_map(mine => {
    theirs[..count].find_where(other => reads_alike(mine, other, ours, theirs)).map(at => at + 1)
  })
}

fn reads_alike(mine: Spelt, other: Spelt, ours: [Spelt], theirs: [Spelt]) -> Bool {
  mine.plain == other.plain
    and (mine.words == other.words
      or (is_unambiguous(mine, ours) and is_unambiguous(other, theirs)))
}

fn is_unambiguous(wording: Spelt, among: [Spelt]) -> Bool {
  among.all(other => other.choice == wording.choice or other.plain != wording.plain)
}

spec fn may_merge(duplicate: Keyed, survivor: Keyed, partners: [Int]) -> Bool {
  partners.size == duplicate.choices.size
    and partners.size == survivor.choices.size
    and shuffle.is_one_to_one(partners)
    and partners.get(duplicate.key - 1) == some(survivor.key)
    and every mine in duplicate.wordings() {
      every other in survivor.wordings() {
        if are_same(mine, other, duplicate.wordings(), survivor.wordings()) {
          partners.get(mine.choice - 1) == some(other.choice)
        }
      }
    }
}

// Each of the duplicate's own choices has the same words as its partner.
spec fn keeps_the_words(duplicate: Keyed, survivor: Keyed, partners: [Int]) -> Bool {
  (ours, theirs) = (duplicate.wordings(), survivor.wordings())
  every at in 0..duplicate.choices.size {
    are_same(ours[at], theirs[partners[at] - 1], ours, theirs)
  }
}

// Words go by their plain form, unless that stands for several choices of either question.
spec fn are_same(mine: Spelt, other: Spelt, ours: [Spelt], theirs: [Spelt]) -> Bool {
  if stands_for_several(mine.plain, ours) or stands_for_several(mine.plain, theirs) {
    mine.words == other.words
  } else {
    mine.plain == other.plain
  }
}

spec fn stands_for_several(plain: Str, wordings: [Spelt]) -> Bool {
  any one in wordings {
    any another in wordings {
      one.plain == plain and another.plain == plain and one.choice != another.choice
    }
  }
}
