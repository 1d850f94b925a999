// Reading passages, which several questions may share.
import json { Json }
import sql { Row }
import server/db { Tx }
import server/http { Created }
import server/row
import server/verbs { Verbs }
import ./access { Author, PassageId }

pub fn add_routes(edit router: http.Router<Text>) { router.change("POST /passages", add_passage) }

type Title = Text where it.size <= 200 and not it.is_blank(), "must have 1 to 200 bytes"
type Body = Text where it.size <= 50_000 and not it.is_blank(), "must have 1 to 50,000 bytes"

data Draft is Json { title: Title, text: Body }
data Passage is Json, Row { id: PassageId, title: Text, text: Text }

fn add_passage(author: Author, edit tx: Tx, draft: Draft) -> Created<Passage> {
  Created(row.required(tx.execute_one<Passage>("""
    insert into {author.passages()} (title, text) values ({draft.title}, {draft.text}) returning *
    """)))
}
