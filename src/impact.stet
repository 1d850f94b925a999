// Works out all that a correction would do, without saving any of it. A preview and the correction
// itself both start here, so they can't disagree.
import format { Flat }
import json { Json }
import sql { Row }
import server/db { Tx }
import ./access { Chief, PaperId, QuestionId, ScriptId }
import ./changes { Change, Slot, Standing }
import ./marked_scripts
import ./marking { Scheme }
import ./papers { Paper }
import ./rescoring { GradeMove, NextMark }

// A paper that has been taken is always rescored. The others are what happens to a future one.
pub type Effect = rescored | rekeyed | question_removed | question_replaced
pub Effect is Json
pub Effect is Row

// `numbers` are those that the question had on the paper before the correction, and `candidates` is
// how many were rescored. `held` is how many of those are held afterwards, and is only there if the
// paper had been published.
pub data Summary is Json, Row {
  paper_id: PaperId,
  title: Text,
  effect: Effect,
  numbers: List<Int>,
  candidates: Size,
  held: Size? = none,
}

// One paper's part of the impact report.
pub data Touched is Json { summary: Flat<Summary>, grade_moves: List<GradeMove> }

pub data Plan {
  standings: List<Standing>,
  layouts: Map<PaperId, List<Slot>> = Map(),
  marks: List<NextMark> = [],
  report: List<Touched> = [],
}

data Using is Row { paper: Paper, is_published: Bool }

pub fn plan(chief: Chief, edit tx: Tx, id: QuestionId, change: Change) -> Plan {
  author = chief.author()

  // Duplicates always point straight at the last survivor, so this finds them all.
  before = tx.all<Standing>("""
    select id, key, is_withdrawn, merged_into, pairing from {author.questions()}
    where id = {id} or merged_into = {id} order by id
    """)
  ids = before.map(standing => standing.id)
  var planned = Plan { standings: before.map(standing => standing.after(change)) }

  using = tx.all<Using>("""
    select *, id in (select publication.paper_id from {chief.publications()}) as is_published
    from {author.papers()}
    where id in (select item.paper_id from {author.items()} where item.question_id = any({ids}))
    order by id
    """)
  for each in using {
    Using { paper, is_published } = each
    if paper.is_taken {
      planned.rescore(chief, edit tx, paper, is_published)
    } else {
      planned.repair(chief, edit tx, paper, id, change)
    }
  }

  planned
}

fn Plan.repair(edit self, chief: Chief, edit tx: Tx, paper: Paper, id: QuestionId, change: Change) {
  before = tx.all<Slot>("""
    select question_id, choice_order from {chief.author().items()}
    where paper_id = {paper.id} order by number
    """)
  after = changes.repaired(before, id, change)
  effect: Effect = if after == before {
    :rekeyed
  } else if after.size < before.size {
    :question_removed
  } else {
    :question_replaced
  }

  numbers = @numbers_among(before.map(slot => slot.question_id))
  summary = Summary { paper_id: paper.id, title: paper.title, effect, numbers, candidates: 0 }
  @report.push(Touched { summary: Flat(summary), grade_moves: [] })
  if after != before { @layouts[paper.id] = after }
}

// So that a large paper's answers aren't all in memory at once.
const scripts_per_read = 500

fn Plan.rescore(edit self, chief: Chief, edit tx: Tx, paper: Paper, is_published: Bool) {
  scorer = chief.scorer()
  items = scorer.items_to_mark(edit tx, paper.id)
  keys = items.map(item => {
    changed = @standings.first_where(standing => standing.id == item.question_id)
    if changed is some(standing) { standing.counted_key() } else { item.counted_key }
  })

  scheme = Scheme { keys, boundaries: paper.boundaries.value }
  var candidates = 0, held = 0, grade_moves = List<GradeMove>(), last_id = ScriptId(0)
  loop {
    scripts = marked_scripts.after(scorer, edit tx, paper.id, last_id, scripts_per_read)
    last_id = (scripts.last() else break).id
    rescored = rescoring.rescore(scheme, scripts)
    candidates += scripts.size
    held += rescored.marks.count(next => next.mark.is_held)
    grade_moves.append(rescored.moves)
    @marks.append(rescored.marks)
  }

  numbers = @numbers_among(items.map(item => item.question_id))
  summary = Summary {
    paper_id: paper.id,
    title: paper.title,
    effect: :rescored,
    numbers,
    candidates,
    held: if is_published { held } else { none },
  }

  @report.push(Touched { summary: Flat(summary), grade_moves })
}

// Takes a paper's questions in order, and returns the numbers of those that are being corrected.
fn Plan.numbers_among(self, question_ids: [QuestionId]) -> List<Int> {
  var numbers = List<Int>()
  for at, id in question_ids {
    if @standings.any(standing => standing.id == id) { numbers.push(at + 1) }
  }

  numbers
}
