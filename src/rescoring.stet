// Marking scripts again, and finding the candidates whose grade moves.
import json { Json }
import sql { Row }
import ./access { ScriptId }
import ./marking { Mark, Scheme, ShownMark }
import ./shuffle { Choice }

// A script with its latest marks, and the last grade that was published for it.
pub data Marked is Row {
  id: ScriptId,
  candidate: Text,
  picks: List<Choice?>,
  version: Int,
  mark: Mark,
  published_grade: Text? = none,
}

// The marks that come next in a script's history.
pub data NextMark is Row { script_id: ScriptId, version: Int, mark: Mark }

pub data GradeMove is Json {
  script_id: ScriptId,
  candidate: Text,
  before: ShownMark,
  after: ShownMark,
}

pub data Rescored { marks: List<NextMark>, moves: List<GradeMove> }

pub fn rescore(scheme: Scheme, scripts: [Marked]) -> Rescored {
  // Every script gets its marks under the new scheme, as a new version.
  claim result.marks.size == scripts.size
  claim every at in 0..scripts.size {
    result.marks[at].script_id == scripts[at].id
      and result.marks[at].version == scripts[at].version + 1
      and result.marks[at].mark == scheme.remark(scripts[at].picks, scripts[at].published_grade)
  }

  // Nobody's grade changes without their being listed.
  claim every at in 0..scripts.size {
    if result.marks[at].mark.grade != scripts[at].mark.grade {
      result.moves.any(move => tells_of(move, scripts[at], result.marks[at].mark))
    }
  }

  // Nobody else is listed.
  claim every move in result.moves { move.before.grade != move.after.grade }
  claim every move in result.moves {
    any at in 0..scripts.size { tells_of(move, scripts[at], result.marks[at].mark) }
  }

  // Nobody is listed twice.
  claim result.moves.size == scripts.count(
    script => scheme.remark(script.picks, script.published_grade).grade != script.mark.grade
  )

  var marks = List<NextMark>(), moves = List<GradeMove>()
  for script in scripts {
    after = scheme.remark(script.picks, script.published_grade)
    marks.push(NextMark { script_id: script.id, version: script.version + 1, mark: after })
    if after.grade != script.mark.grade {
      moves.push(GradeMove {
        script_id: script.id,
        candidate: script.candidate,
        before: script.mark.shown(),
        after: after.shown(),
      })
    }
  }

  Rescored { marks, moves }
}

spec fn tells_of(move: GradeMove, script: Marked, after: Mark) -> Bool {
  move.script_id == script.id
    and move.candidate == script.candidate
    and move.before == script.mark.shown()
    and move.after == after.shown()
}
