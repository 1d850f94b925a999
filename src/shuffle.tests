fn order(numbers: [Int]) -> Shuffle { Shuffle.from_numbers(numbers) else panic("not a shuffle") }

expect Shuffle.unshuffled(3) == order([1, 2, 3])
expect order([3, 1, 2]).choice_at(1) == 3
expect order([3, 1, 2]).place_of(1) == 2
expect order([3, 1, 2]).translated(order([2, 1, 3])) == order([3, 2, 1])

test "just the six orders of three choices are shuffles" {
  numbers = [each(0..5), each(0..5), each(0..5)]
  expect (Shuffle.from_numbers(numbers) is not none) == (numbers.sorted() == [1, 2, 3])
}
