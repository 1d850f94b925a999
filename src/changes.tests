fn order(numbers: [Int]) -> Shuffle { Shuffle.from_numbers(numbers) else panic("not a shuffle") }

fn slot(id: Int, numbers: [Int]) -> Slot {
  Slot { question_id: QuestionId(id), choice_order: order(numbers) }
}

test "a withdrawal closes the gap in a future paper" {
  slots = [slot(7, [2, 1]), slot(8, [1, 2]), slot(9, [3, 1, 2])]
  expect repaired(slots, QuestionId(8), :withdraw) == [slot(7, [2, 1]), slot(9, [3, 1, 2])]
}

test "a question is marked by its new key, until it's withdrawn" {
  standing = Standing { id: QuestionId(7), key: 1, is_withdrawn: false }
  expect standing.after(:rekey(NewKey { key: 2 })).counted_key() == 2
  expect standing.after(:withdraw).counted_key() is none
}

fn merge_into(id: Int, numbers: [Int]) -> Change {
  :merge(Merge { into: QuestionId(id), pairing: order(numbers) })
}

test "a survivor replaces its duplicate on a future paper, unless it's there already" {
  slots = [slot(7, [2, 1, 3]), slot(8, [1, 2, 3])]
  expect repaired(slots, QuestionId(7), merge_into(9, [2, 3, 1]))
    == [slot(9, [3, 2, 1]), slot(8, [1, 2, 3])]
  expect repaired(slots, QuestionId(7), merge_into(8, [2, 3, 1])) == [slot(8, [1, 2, 3])]
}

test "a new key finds its way back through two merges" {
  first = Standing { id: QuestionId(7), key: 1, is_withdrawn: false }
  merged = first.after(merge_into(8, [2, 3, 1])).after(merge_into(9, [2, 1, 3]))
  expect merged.merged_into == QuestionId(9) and merged.key == 1
  expect merged.after(:rekey(NewKey { key: 2 })).key == 3
}
