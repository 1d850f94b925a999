fn scheme(keys: [Choice?]) -> Scheme {
  Scheme {
    keys: copy keys,
    boundaries: [
      Boundary { grade: "pass", percent: 50 },
      Boundary { grade: "fail", percent: 0 },
      Boundary { grade: "merit", percent: 67 },
    ],
  }
}

test "a boundary is reached exactly, and never by rounding" {
  expect scheme([1, 2]).mark([1, 1]) == Mark { marks: 1, out_of: 2, grade: "pass" }
  expect scheme([1, 2, 3]).mark([1, 2, none]) == Mark { marks: 2, out_of: 3, grade: "pass" }
  expect scheme([1, 2, 3]).mark([1, 2, 3]) == Mark { marks: 3, out_of: 3, grade: "merit" }
}

test "a withdrawn question counts for nobody, even if it was left blank" {
  expect scheme([none, 2]).mark([none, 1]) == Mark { marks: 0, out_of: 1, grade: "fail" }
  expect scheme([none, 2]).mark([1, 2]) == Mark { marks: 1, out_of: 1, grade: "merit" }
  expect scheme([none]).mark([1]) == Mark { marks: 0, out_of: 0, grade: none }
}

test "boundaries give every candidate exactly one grade" {
  for text in [
    `[]`,
    `[{"grade":"A","percent":1}]`,
    `[{"grade":"A","percent":0},{"grade":"B","percent":0}]`,
    `[{"grade":"A","percent":0},{"grade":"A","percent":50}]`,
    `[{"grade":"A","percent":101},{"grade":"B","percent":0}]`,
  ] {
    expect json.try_decode<Boundaries>(text) is none
  }
}
