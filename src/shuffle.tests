fn order(numbers: [Int]) -> Shuffle { Shuffle.from_numbers(numbers) else panic("not a shuffle") }

expect Shuffle.unshuffled(3) == order([1, 2, 3])
expect order([3, 1, 2]).choice_at(1) == 3
expect order([3, 1, 2]).place_of(1) == 2
expect order([3, 1, 2]).translated(order([2, 1, 3])) == order([3, 2, 1])

test "just the six orders of three choices are shuffles" {
  numbers = [each(0..5), each(0..5), each(0..5)]
  expect (Shuffle.from_numbers(numbers) is not none) == (numbers.sorted() == [1, 2, 3])
}

test "no order is drawn twice until all have been used" (seed: u64) {
  var rng = random.new(seed), used = List<Shuffle>()
  for _ in 0..6 {
    drawn = Shuffle.fresh(3, used, edit rng)
    expect not used.has(drawn)
    used.push(drawn)
  }

  expect used.has(Shuffle.fresh(3, used, edit rng))
  expect Shuffle.fresh(26, [], edit rng).count() == 26
}
