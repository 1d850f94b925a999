fn scheme(keys: [Choice?]) -> Scheme {
  Scheme {
    keys: copy keys,
    boundaries: [
      Boundary { grade: "pass", percent: 50 },
      Boundary { grade: "fail", percent: 0 },
      Boundary { grade: "merit", percent: 67 },
    ],
  }
}

test "a boundary is reached exactly, and never by rounding" {
  expect scheme([1, 2]).mark([1, 1]) == Mark { marks: 1, out_of: 2, grade: "pass" }
  expect scheme([1, 2, 3]).mark([1, 2, none]) == Mark { marks: 2, out_of: 3, grade: "pass" }
  expect scheme([1, 2, 3]).mark([1, 2, 3]) == Mark { marks: 3, out_of: 3, grade: "merit" }
}

test "a withdrawn question counts for nobody, even if it was left blank" {
  expect scheme([none, 2]).mark([none, 1]) == Mark { marks: 0, out_of: 1, grade: "fail" }
  expect scheme([none, 2]).mark([1, 2]) == Mark { marks: 1, out_of: 1, grade: "merit" }
  expect scheme([none]).mark([1]) == Mark { marks: 0, out_of: 0, grade: none }
}

test "boundaries give every candidate exactly one grade" {
  for text in [
    `[]`,
    `[{"grade":"A","percent":1}]`,
    `[{"grade":"A","percent":0},{"grade":"B","percent":0}]`,
    `[{"grade":"A","percent":0},{"grade":"A","percent":50}]`,
    `[{"grade":"A","percent":101},{"grade":"B","percent":0}]`,
  ] {
    expect json.try_decode<Boundaries>(text) is none
  }
}

test "a published grade is held by its boundary's percent, and not by its place or its name" {
  (keys, picks): (List<Choice?>, List<Choice?>) = ([1, 2], [1, 1])
  for published in [none, some("fail"), some("pass")] {
    expect scheme(keys).remark(picks, published) == Mark { marks: 1, out_of: 2, grade: "pass" }
  }

  expect scheme(keys).remark(picks, "merit")
    == Mark { marks: 1, out_of: 2, grade: "merit", is_held: true, earned_grade: "pass" }
}

test "even the lowest grade is higher than none" {
  expect scheme([none]).remark([1], "fail")
    == Mark { marks: 0, out_of: 0, grade: "fail", is_held: true, earned_grade: none }
}
