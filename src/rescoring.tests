import ./marking { Boundary }

test "everyone gets new marks, but only those whose grade moves are listed" {
  boundaries = [Boundary { grade: "pass", percent: 50 }, Boundary { grade: "fail", percent: 0 }]
  wrong = Scheme { keys: [1, 1], boundaries }
  sheets: List<(Text, List<Choice?>)> = [("ann", [1, 1]), ("bo", [1, 2]), ("cy", [2, 2])]
  scripts = List.filled_by(3, at => {
    (candidate, picks) = sheets[at]
    Marked { id: ScriptId(at), candidate, picks, version: 4, mark: wrong.mark(picks) }
  })

  rescored = rescore(Scheme { keys: [2, 1], boundaries }, scripts)
  expect rescored.marks.map(next => (next.version, next.mark.marks)) == [(5, 1), (5, 0), (5, 1)]
  expect rescored.moves.map(move => "{move.candidate} {move.after.grade else ""}")
    == ["bo fail", "cy pass"]
}
