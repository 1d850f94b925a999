// How a candidate's answers become marks and a grade.
import json { Json }
import sql { Row }
import ./shuffle { Choice }

pub type Grade = Text where it.size <= 40 and not it.is_blank(), "must have 1 to 40 bytes"
pub type Percent = Int where 0 <= it <= 100

// A percentage, and not a number of marks, so that it still fits once a question is withdrawn.
pub data Boundary is Json { grade: Grade, percent: Percent }

pub type Boundaries = List<Boundary>
  where it.any(boundary => boundary.percent == 0)
      and Set.of(it.map(boundary => boundary.percent)).size == it.size
      and Set.of(it.map(boundary => copy boundary.grade)).size == it.size,
    "must all differ in grade and in percent, and one must be at 0 percent"

// No grade is earned if every question has been withdrawn. A mark is held if its grade is a
// published one that's higher than what it earns, and only then does it record an `earned_grade`.
pub data Mark is Row {
  marks: Size,
  out_of: Size,
  grade: Text?,
  is_held: Bool = false,
  earned_grade: Text? = none,
}

// A reply leaves `earned_grade` out unless the mark is held, and then it may be null.
pub data ShownMark { marks: Size, out_of: Size, grade: Text?, earned_grade: Text?? }
pub ShownMark is Json { writes_null = true }

pub fn Mark.shown(self) -> ShownMark {
  claim result.marks == @marks and result.out_of == @out_of and result.grade == @grade
  claim if result.earned_grade is some(earned) {
    @is_held and earned == @earned_grade
  } else {
    not @is_held
  }

  earned_grade: Text?? = if @is_held { some(@earned_grade) } else { none }
  ShownMark { marks: @marks, out_of: @out_of, grade: @grade, earned_grade }
}

// What one paper is marked by. It has a key for each question, or none if that's been withdrawn.
pub data Scheme { keys: List<Choice?>, boundaries: Boundaries }

// `picks` has the choice that the candidate picked for each question, or none for a blank.
pub fn Scheme.mark(self, picks: [Choice?]) -> Mark {
  require picks.size == @keys.size
  claim result.marks == right_answers(@keys, picks)
  claim result.out_of == @keys.count(key => key is not none)
  claim result.marks <= result.out_of
  claim not result.is_held and result.earned_grade is none
  claim (result.grade is none) == (result.out_of == 0)
  claim if result.grade is some(grade) {
    grade == boundary_reached(@boundaries, result.marks, result.out_of).grade
  }

  var marks = 0, out_of = 0
  for at, key in @keys {
    if key is none { continue }
    out_of += 1
    if picks[at] == key { marks += 1 }
  }

  if out_of == 0 { return Mark { marks, out_of, grade: none } }
  Mark { marks, out_of, grade: boundary_reached(@boundaries, marks, out_of).grade }
}

// Marks a script again. `published` is the last grade that its candidate was told, if any.
pub fn Scheme.remark(self, picks: [Choice?], published: Text?) -> Mark {
  require picks.size == @keys.size

  // Nobody is left with a lower grade than they were told, or with none.
  claim every told in @boundaries {
    if published == some(told.grade) {
      any given in @boundaries {
        result.grade == some(given.grade) and given.percent >= told.percent
      }
    }
  }

  // A mark is held just when the published grade is higher than the one that it earns.
  claim result.is_held == any told in @boundaries {
    published == some(told.grade)
      and (result.out_of == 0
        or told.percent > boundary_reached(@boundaries, result.marks, result.out_of).percent)
  }

  // Publishing makes no other difference.
  spec unpublished = @mark(picks)
  claim result.marks == unpublished.marks and result.out_of == unpublished.out_of
  claim if result.is_held {
    result.grade == published and result.earned_grade == unpublished.grade
  } else {
    result == unpublished
  }

  earned = @mark(picks)
  is_out_of_reach = @boundaries.any(boundary => {
    published == boundary.grade
      and (earned.out_of == 0 or 100 * earned.marks < boundary.percent * earned.out_of)
  })

  if not is_out_of_reach { return earned }
  Mark { ..earned, grade: published, is_held: true, earned_grade: earned.grade }
}

spec fn right_answers(keys: [Choice?], picks: [Choice?]) -> Int {
  key = keys.last() else return 0
  at = keys.size - 1
  is_right = key is some(choice) and at < picks.size and picks[at] == some(choice)
  right_answers(keys[..at], picks) + if is_right { 1 } else { 0 }
}

// The percentage isn't rounded, so 2 out of 3 doesn't reach 67.
fn boundary_reached(boundaries: Boundaries, marks: Size, out_of: Size) -> Boundary {
  claim boundaries.has(result) and result.percent * out_of <= 100 * marks
  claim every other in boundaries {
    if other.percent * out_of <= 100 * marks { other.percent <= result.percent }
  }

  reached = boundaries.filter(boundary => boundary.percent * out_of <= 100 * marks)
  reached.max_by(boundary => boundary.percent) else panic("one boundary is at 0 percent")
}

pub proof fn more_marks_never_lower_a_grade(
  boundaries: Boundaries,
  fewer: Size,
  more: Size,
  out_of: Size,
) {
  require fewer <= more
  claim boundary_reached(boundaries, fewer, out_of).percent
    <= boundary_reached(boundaries, more, out_of).percent
}

// Two candidates who differ only on withdrawn questions get the same marks.
pub proof fn withdrawn_answers_are_ignored(keys: [Choice?], mine: [Choice?], yours: [Choice?]) {
  require keys.size <= mine.size, keys.size <= yours.size
  require every at in 0..keys.size { keys[at] is none or mine[at] == yours[at] }
  claim right_answers(keys, mine) == right_answers(keys, yours)

  if not keys.is_empty() {
    withdrawn_answers_are_ignored(keys[..keys.size - 1], mine, yours)
  }
}
