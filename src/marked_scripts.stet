// Reads scripts with their current marks and their last published grade. These statements run over
// a million scripts, so test/stale_statistics.py checks how many rows Postgres reads for them.
import sql { Row, Rows }
import server/db { Tx }
import ./access { PaperId, Scorer, ScriptId }
import ./rescoring { Marked }

pub data MarkedOnPaper is Row { paper_id: PaperId, marked: Marked }

fn all(scorer: Scorer) -> Rows<MarkedOnPaper> {
  """
    select script.id, script.paper_id, script.candidate, script.picks, latest.*,
      published.grade as published_grade
    from {scorer.scripts()} cross join lateral (
      select mark.version, mark.marks, mark.out_of, mark.grade, mark.is_held, mark.earned_grade
      from {scorer.marks()} where mark.script_id = script.id order by mark.version desc limit 1) latest
    left join lateral (
      select published_result.grade from {scorer.published_results()}
      where published_result.script_id = script.id
      order by published_result.publication_id desc limit 1) published on true
    """
}

pub fn find(scorer: Scorer, edit tx: Tx, id: ScriptId) -> MarkedOnPaper? {
  tx.find<MarkedOnPaper>(all(scorer), id)
}

pub fn on_paper(scorer: Scorer, paper_id: PaperId) -> Rows<Marked> {
  "select * from {all(scorer)} marked where paper_id = {paper_id}"
}

// Only script_by_paper has this order. Given `paper_id =`, Postgres would go by the ids of all
// papers' scripts whenever its statistics knew of only a few papers.
pub fn after(
  scorer: Scorer,
  edit tx: Tx,
  paper_id: PaperId,
  last_id: ScriptId,
  limit: Size,
) -> List<Marked> {
  tx.all<Marked>("""
    select * from {all(scorer)} marked
    where (paper_id, id) > ({paper_id}, {last_id}) and paper_id <= {paper_id}
    order by paper_id, id limit {limit}
    """)
}
