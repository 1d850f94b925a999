// The chief examiner's corrections.
import error
import format
import json { Json }
import server/db { Tx }
import server/http
import server/verbs { Verbs }
import ./access { Chief, QuestionId }
import ./changes { Change }
import ./impact { Touched }
import ./questions { Question }

pub fn add_routes(edit router: http.Router<Text>) {
  // One correction may rescore a whole country's scripts.
  router.with(http.Options { time_limit: 10m, cpu: 60s, memory: 1 << 30 }, group => {
    group.write("POST /corrections/preview", preview)
  })
}

type Reason = Text where it.size <= 2_000 and not it.is_blank(), "must have 1 to 2,000 bytes"

data Proposal is Json { question_id: QuestionId, reason: Reason, change: format.Flat<Change> }

// Returns the change, unless it can't be made to the question as that now stands.
fn vet(chief: Chief, edit tx: Tx, proposal: Proposal) -> Change {
  question = questions.find_in_use(chief.author(), edit tx, proposal.question_id, "question_id")
  if proposal.change.value is :rekey(new) {
    if new.key > question.choices.size { fail questions.no_such_key() }
    if new.key == question.key {
      fail error.conflict("That's the key already.", code: "same_key")
    }
  }

  proposal.change.value
}

data Preview is Json { papers: List<Touched> }

fn preview(chief: Chief, proposal: Proposal) -> Preview {
  db.snapshot(tx => {
    change = vet(chief, edit tx, proposal)
    Preview { papers: impact.plan(chief, edit tx, proposal.question_id, change).report }
  })
}
