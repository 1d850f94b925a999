const survivor_choices: List<Text> = ["Paris", "Lyon", "Nice"]

fn paired(choices: List<Text>, key: Choice, proposed: List<Int>?) -> List<Choice> {
  survivor = Keyed { choices: survivor_choices, key: 1, inherited: [] }
  pair_up(Keyed { choices, key, inherited: [] }, survivor, proposed).choices
}

expect paired(["Nice", "Paris", "Lyon"], 2, none) == [3, 1, 2]
expect paired(["Nizza", "Parigi", "Lyon"], 2, [3, 1, 2]) == [3, 1, 2]

expect paired(["Paris", "Lyon"], 1, none) fails :different_counts
expect paired(["Paris", "Lyon", "Nice", "Metz"], 1, [1, 2, 3]) fails :different_counts
expect paired(["Paris", "Lyon", "Metz"], 1, none) fails :not_one_to_one
expect paired(["a", "b", "c"], 1, [1, 2, 2]) fails :not_one_to_one
expect paired(["a", "b", "c"], 1, [1, 2]) fails :not_one_to_one
expect paired(["a", "b", "c"], 1, [1, 2, 4]) fails :not_one_to_one
expect paired(["Paris", "Nice", "Lyon"], 1, [1, 2, 3]) fails :same_words_apart

// The keys have the same number here, but they're different choices.
expect paired(["Nice", "Paris", "Lyon"], 1, none) fails :keys_disagree
