// Reading passages, which several questions may share.
import error
import json { Json }
import sql { Row }
import server/db { Page, Tx }
import server/http { Created }
import server/owned
import server/row
import server/verbs { Verbs }
import ./access { Author, AuthorsTurn, Bearer, PassageId }

pub fn add_routes(edit router: http.Router<Bearer>) {
  router.change("POST /passages", add_passage)
  router.read("GET /passages", list_passages)
  router.query("GET /passages/:id", show_passage)
  router.change("PUT /passages/:id", edit_passage)
}

// A paper's title is one too.
pub type Title = Text where it.size <= 200 and not it.is_blank(), "must have 1 to 200 bytes"
type Body = Text where it.size <= 50_000 and not it.is_blank(), "must have 1 to 50,000 bytes"

data Draft is Json { title: Title, text: Body }
data Passage is Json, Row { id: PassageId, title: Text, text: Text, is_locked: Bool }

fn add_passage(turn: AuthorsTurn, edit tx: Tx, draft: Draft) -> Created<Passage> {
  author = turn.author
  Created(row.required(tx.execute_one<Passage>("""
    insert into {author.passages()} (title, text) values ({draft.title}, {draft.text}) returning *
    """)))
}

fn list_passages(author: Author, paging: owned.Wanted<100>) -> Page<Passage> {
  db.page<Passage>(author.passages(), "id", paging.page())
}

fn show_passage(author: Author, edit tx: Tx, id: PassageId) -> Passage {
  error.found(tx.find<Passage>(author.passages(), id))
}

fn edit_passage(turn: AuthorsTurn, edit tx: Tx, id: PassageId, draft: Draft) -> Passage {
  author = turn.author
  before = show_passage(author, edit tx, id)
  if before.is_locked {
    fail error.conflict("A taken paper or a merge has locked that passage.", code: "locked")
  }

  after = Passage { ..before, title: draft.title, text: draft.text }
  tx.save(author.passages(), before, after)
  after
}
