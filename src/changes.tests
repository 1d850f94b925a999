fn order(numbers: [Int]) -> Shuffle { Shuffle.from_numbers(numbers) else panic("not a shuffle") }

fn slot(id: Int, numbers: [Int]) -> Slot {
  Slot { question_id: QuestionId(id), choice_order: order(numbers) }
}

test "a withdrawal closes the gap in a future paper" {
  slots = [slot(7, [2, 1]), slot(8, [1, 2]), slot(9, [3, 1, 2])]
  expect repaired(slots, QuestionId(8), :withdraw) == [slot(7, [2, 1]), slot(9, [3, 1, 2])]
}

test "a question is marked by its new key, until it's withdrawn" {
  standing = Standing { id: QuestionId(7), key: 1, is_withdrawn: false }
  expect standing.after(:rekey(NewKey { key: 2 })).counted_key() == 2
  expect standing.after(:withdraw).counted_key() is none
}
