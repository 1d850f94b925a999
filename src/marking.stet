// How a candidate's answers become marks and a grade.
import json { Json }
import sql { Row }
import ./shuffle { Choice }

pub type Grade = Text where it.size <= 40 and not it.is_blank(), "must have 1 to 40 bytes"
pub type Percent = Int where 0 <= it <= 100

// A percentage, and not a number of marks, so that it still fits once a question is withdrawn.
pub data Boundary is Json { grade: Grade, percent: Percent }

pub type Boundaries = List<Boundary>
  where it.any(boundary => boundary.percent == 0)
      and Set.of(it.map(boundary => boundary.percent)).size == it.size
      and Set.of(it.map(boundary => copy boundary.grade)).size == it.size,
    "must all differ in grade and in percent, and one must be at 0 percent"

// There's no grade if every question has been withdrawn.
pub data Mark is Row { marks: Size, out_of: Size, grade: Text? }
pub Mark is Json { writes_null = true }

// What one paper is marked by. It has a key for each question, or none if that's been withdrawn.
pub data Scheme { keys: List<Choice?>, boundaries: Boundaries }

// `picks` has the choice that the candidate picked for each question, or none for a blank.
pub fn Scheme.mark(self, picks: [Choice?]) -> Mark {
  require picks.size == @keys.size
  claim result.marks == right_answers(@keys, picks)
  claim result.out_of == @keys.count(key => key is not none)
  claim result.marks <= result.out_of
  claim (result.grade is none) == (result.out_of == 0)
  claim if result.grade is some(grade) {
    grade == boundary_reached(@boundaries, result.marks, result.out_of).grade
  }

  var marks = 0, out_of = 0
  for at, key in @keys {
    if key is none { continue }
    out_of += 1
    if picks[at] == key { marks += 1 }
  }

  if out_of == 0 { return Mark { marks, out_of, grade: none } }
  Mark { marks, out_of, grade: boundary_reached(@boundaries, marks, out_of).grade }
}

spec fn right_answers(keys: [Choice?], picks: [Choice?]) -> Int {
  key = keys.last() else return 0
  at = keys.size - 1
  is_right = key is some(choice) and at < picks.size and picks[at] == some(choice)
  right_answers(keys[..at], picks) + if is_right { 1 } else { 0 }
}

// The percentage isn't rounded, so 2 out of 3 doesn't reach 67.
fn boundary_reached(boundaries: Boundaries, marks: Size, out_of: Size) -> Boundary {
  claim boundaries.has(result) and result.percent * out_of <= 100 * marks
  claim every other in boundaries {
    if other.percent * out_of <= 100 * marks { other.percent <= result.percent }
  }

  reached = boundaries.filter(boundary => boundary.percent * out_of <= 100 * marks)
  reached.max_by(boundary => boundary.percent) else panic("one boundary is at 0 percent")
}

pub proof fn more_marks_never_lower_a_grade(
  boundaries: Boundaries,
  fewer: Size,
  more: Size,
  out_of: Size,
) {
  require fewer <= more
  claim boundary_reached(boundaries, fewer, out_of).percent
    <= boundary_reached(boundaries, more, out_of).percent
}

// Two candidates who differ only on withdrawn questions get the same marks.
pub proof fn withdrawn_answers_are_ignored(keys: [Choice?], mine: [Choice?], yours: [Choice?]) {
  require keys.size <= mine.size, keys.size <= yours.size
  require every at in 0..keys.size { keys[at] is none or mine[at] == yours[at] }
  claim right_answers(keys, mine) == right_answers(keys, yours)

  if not keys.is_empty() {
    withdrawn_answers_are_ignored(keys[..keys.size - 1], mine, yours)
  }
}
