const survivor_choices: List<Text> = ["Paris", "Lyon", "Nice"]

fn paired(choices: List<Text>, key: Choice, proposed: List<Int>?) -> List<Choice> {
  survivor = Keyed { choices: survivor_choices, key: 1, inherited: [] }
  pair_up(Keyed { choices, key, inherited: [] }, survivor, proposed).choices
}

expect paired(["Nice", "Paris", "Lyon"], 2, none) == [3, 1, 2]
expect paired(["Nizza", "Parigi", "Lyon"], 2, [3, 1, 2]) == [3, 1, 2]

expect paired(["Paris", "Lyon"], 1, none) fails :different_counts
expect paired(["Paris", "Lyon", "Nice", "Metz"], 1, [1, 2, 3]) fails :different_counts
expect paired(["Paris", "Lyon", "Metz"], 1, none) fails :not_one_to_one
expect paired(["a", "b", "c"], 1, [1, 2, 2]) fails :not_one_to_one
expect paired(["a", "b", "c"], 1, [1, 2]) fails :not_one_to_one
expect paired(["a", "b", "c"], 1, [1, 2, 4]) fails :not_one_to_one
expect paired(["Paris", "Nice", "Lyon"], 1, [1, 2, 3]) fails :same_words_apart

// The keys have the same number here, but they're different choices.
expect paired(["Nice", "Paris", "Lyon"], 1, none) fails :keys_disagree

// Only padding around the words, and what NFC makes equal, are ignored.
expect paired(["\u{feff}Nice", "Paris\u{200b}", "\u{a0}Lyon\n"], 2, none) == [3, 1, 2]

expect paired(
  ["Paris", "Lyon", each("nice", "Nice.", "Ni ce", "Nice\u{2060}", "\u{ff2e}ice")],
  1,
  none,
) fails :not_one_to_one

// Both of these would stand for Lyon, so only the exact one does. Paris is still matched loosely.
expect paired(["Paris ", "Lyon ", "Lyon"], 1, [1, 3, 2]) == [1, 3, 2]
expect paired(["Paris ", "Lyon ", "Lyon"], 1, [1, 2, 3]) fails :same_words_apart
expect paired(["Lyon ", "Paris ", "Lyon"], 1, [1, 3, 2]) fails :same_words_apart

test "a past merge that crossed two choices stands, and their words are then compared exactly" {
  inherited: List<Wording> = [
    Wording { words: "Nice", choice: 2 },
    Wording { words: "Lyon", choice: 3 },
  ]
  crossed = Keyed { choices: ["Paris", "Lyon ", "Nice "], key: 1, inherited }
  fresh = Keyed { choices: survivor_choices, key: 1, inherited: [] }
  (duplicate, survivor) = each((crossed, fresh), (fresh, crossed))
  expect pair_up(duplicate, survivor, [1, 3, 2]).choices == [1, 3, 2]
  expect pair_up(duplicate, survivor, [1, 2, 3]) fails :same_words_apart
  expect pair_up(duplicate, survivor, none) fails :not_one_to_one
}
