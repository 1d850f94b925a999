test "letters follow the paper's order, and lead back to the author's" {
  order = Shuffle.from_numbers([3, 1, 2]) else panic("not a shuffle")
  shown = print(["Paris", "Lyon", "Nice"], order).map(each => "{each.letter} {each.text}")
  expect shown == ["A Nice", "B Paris", "C Lyon"]
  expect choice_under(order, 'B') == 1 and letter_of(order, 1) == 'B'
  expect choice_under(order, 'D') is none
}

expect letter_of(Shuffle.unshuffled(26), 26) == 'Z'
