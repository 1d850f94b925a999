// Telling candidates their grades. The chief examiner reads what's pending, and then publishes it.
import error
import format { Flat }
import json { Json }
import sql { Row }
import server/db { Page, Tx }
import server/http { Created }
import server/owned
import server/row
import server/row_ids
import server/verbs { Verbs }
import ./access { Bearer, Chief, ChiefsTurn, PaperId, PublicationId, ScriptId }
import ./corrections
import ./editions
import ./marked_scripts
import ./papers { Paper }
import ./renaming

// A correction's reply names only those whose grade moves, but these may name everyone.
const large_list = http.Options { ..corrections.large_job, memory: 4 << 30 }

pub fn add_routes(edit router: http.Router<Bearer>) {
  router.with(large_list, group => {
    group.query("GET /papers/:id/pending", show_pending)
    group.change("POST /papers/:id/publish", publish_results)
    group.query("GET /publications/:id", show_publication)
  })

  router.query("GET /papers/:id/publications", list_publications)
}

// There's no previous grade if the script has never been published.
data Result is Row { script_id: ScriptId, candidate: Text, previous_grade: Text?, grade: Text }
Result is Json { writes_null = true }

data Pending is Json { results_edition: Text, results: List<Result> }

fn show_pending(chief: Chief, edit tx: Tx, id: PaperId) -> Pending {
  paper = papers.find_open(chief.scorer().reader(), edit tx, id)
  editions.allow_time_to_hash(edit tx)
  pending_on(chief, edit tx, paper)
}

fn pending_on(chief: Chief, edit tx: Tx, paper: Paper) -> Pending {
  results = tx.all<Result>("""
    select id as script_id, candidate, published_grade as previous_grade, grade
    from {marked_scripts.on_paper(chief.scorer(), paper.id)} marked
    where grade is not null and grade is distinct from published_grade order by id
    """)
  Pending { results_edition: editions.of_long_list(results), results }
}

// `made_by` is an account's id.
data Heading is Json, Row { id: PublicationId, paper_id: PaperId, made_by: Int, made_at: Moment }
data Publication is Json { heading: Flat<Heading>, results: List<Result> }

// Scripts are never deleted, so a repeat can't show any that have gone.
Publication is row_ids.Searchable { skip results }

data Confirmation is Json { results_edition: Text }

data PublishedResult is Row {
  publication_id: PublicationId,
  script_id: ScriptId,
  previous_grade: Text?,
  grade: Text,
}

const results_per_insert = 10_000

// The list that's saved is the very one whose edition was compared.
fn publish_results(
  turn: ChiefsTurn,
  edit tx: Tx,
  id: PaperId,
  confirmed: Confirmation,
) -> Created<Publication> {
  chief = turn.chief
  paper = papers.find_open(chief.scorer().reader(), edit tx, id)
  editions.allow_time_to_hash(edit tx)
  Pending { results_edition, results } = pending_on(chief, edit tx, paper)
  if results_edition != confirmed.results_edition {
    fail error.conflict("The results have changed since that edition.", code: "stale_results")
  }

  if results.is_empty() {
    fail error.conflict("No grade is waiting to be published.", code: "nothing_to_publish")
  }

  heading = row.required(tx.execute_one<Heading>("""
    insert into {chief.publications()} (paper_id, made_by) values ({id}, {chief.account_id})
    returning *
    """))

  for some_results in results.chunks(results_per_insert) {
    rows = some_results.map(each => PublishedResult {
      publication_id: heading.id,
      script_id: each.script_id,
      previous_grade: each.previous_grade,
      grade: each.grade,
    })

    _ = tx.insert_all(chief.published_results(), rows)
  }

  Created(Publication { heading: Flat(heading), results })
}

fn list_publications(
  chief: Chief,
  edit tx: Tx,
  id: PaperId,
  paging: owned.Wanted<100>,
) -> Page<Heading> {
  _ = papers.find(chief.scorer().reader(), edit tx, id)
  tx.page<Heading>(chief.publications().where("paper_id = {id}"), "id", paging.page())
}

fn show_publication(chief: Chief, edit tx: Tx, id: PublicationId) -> Publication {
  heading = error.found(tx.find<Heading>(chief.publications(), id))
  former_names = renaming.names_at(chief, edit tx, :publication(id))
  var results = tx.all<Result>("""
    select script_id, script.candidate, previous_grade, grade
    from {chief.published_results()} join {chief.scorer().scripts()} on script.id = script_id
    where publication_id = {id} order by script_id
    """)
  for edit each in results {
    if former_names.get(each.script_id) is some(name) { each.candidate = name }
  }

  Publication { heading: Flat(heading), results }
}
