// Who is calling, and which rows they may reach. A statement takes each table from one of these
// functions, so a handler can't reach a table that its caller's role has no use for.

import error
import json { Json }
import keys
import sql { Everyone, Row, Rows, Writable }
import server/auth
import server/db { Tx }
import server/http { SignedIn, Staff }
import server/row_ids { Id }
import server/tables
import server/verbs { NoDatabase }
import ./shuffle { Choice, Shuffle }

// ## Callers

// The library knows a role by its number. The chief examiner is its staff, and so has to be last.
pub type Role = scorer | author | chief
pub Role is Json
pub Role is Row

// The first migration adds this account, which is a chief examiner's.
const admin_id: Str = "1"

data TokenOwner is Row { id: Int, role: Role }

// The first chief examiner's token is a setting. Every other is stored, as its hash.
pub fn sign_in(request: http.SignInRequest, admin_token: keys.Key) -> auth.SignIn<Text> {
  proof = auth.verify_key("ADMIN_TOKEN", request.bearer(), admin_token) catch e {
    return auth.key_unavailable(e)
  }

  if proof is not none {
    return auth.by_proof_lookup(proof, _ => :found(copy admin_id, Int(Role.chief)))
  }

  auth.by_hash(request.bearer(), hash => {
    owner = Accounts.whole().find_by_token<TokenOwner>("token_hash", hash) else return :unknown
    :found("{owner.id}", Int(owner.role))
  })
}

// The chief examiner may do whatever another role may.
fn has_role(caller: SignedIn<Text>, role: Role) -> Bool {
  caller.role == Int(role) or caller.role == Int(Role.chief)
}

pub check Author {}

fn as_author(caller: SignedIn<Text>) -> Author {
  if not has_role(caller, :author) { fail error.forbidden() }
  Author {}
}

pub Author is verbs.Caller<Text> {
  checks = ["not a scorer"]
  may_write = false
  fn admit(take by: SignedIn<Text>, _given: (), edit _tx: NoDatabase) -> Author { as_author(by) }
}

// Anyone who's signed in may read papers, but a scorer only those that have been taken.
pub check Reader { sees_future: Bool }

pub Reader is verbs.Caller<Text> {
  checks = []
  may_write = false
  fn admit(take by: SignedIn<Text>, _given: (), edit _tx: NoDatabase) -> Reader {
    Reader { sees_future: has_role(by, :author) }
  }
}

pub fn Author.reader(self) -> Reader { Reader { sees_future: true } }

pub check Scorer { sees_future: Bool }

fn as_scorer(caller: SignedIn<Text>) -> Scorer {
  if not has_role(caller, :scorer) { fail error.forbidden() }
  Scorer { sees_future: has_role(caller, :author) }
}

pub Scorer is verbs.Caller<Text> {
  checks = ["not an author"]
  may_write = false
  fn admit(take by: SignedIn<Text>, _given: (), edit _tx: NoDatabase) -> Scorer { as_scorer(by) }
}

pub fn Scorer.reader(self) -> Reader { Reader { sees_future: @sees_future } }

pub check Chief { pub account_id: Int }

pub fn as_chief(staff: Staff<Text>) -> Chief {
  Chief { account_id: staff.id.to_int() else panic("sign_in gives an account's number") }
}

pub Chief is verbs.Caller<Text> {
  checks = ["not a scorer", "not an author"]
  may_write = false
  fn admit(take by: Staff<Text>, _given: (), edit _tx: NoDatabase) -> Chief { as_chief(by) }
}

pub fn Chief.author(self) -> Author { Author {} }
pub fn Chief.scorer(self) -> Scorer { Scorer { sees_future: true } }

// ## Callers who write
// Writes take turns, so what a handler has read is still true when it commits. The callers above
// can't be given to a route that writes, and these wait for their turn as they're let in.
//
// Serializable transactions would need no lock, but a long rescoring would then conflict with the
// scorers' loads on every try.

// A trigger in database.stet takes the same lock.
fn wait_until_alone(edit tx: Tx) {
  _ = tx.one<Int>("select 1 from pg_advisory_xact_lock(hashtext(current_schema() || ' bank'))")
}

// Loads only add scripts, so several can run at once.
fn wait_until_only_loads(edit tx: Tx) {
  _ = tx.one<Int>(
    "select 1 from pg_advisory_xact_lock_shared(hashtext(current_schema() || ' bank'))"
  )
}

pub check AuthorsTurn { pub author: Author }

pub AuthorsTurn is verbs.Caller<Text> {
  checks = ["not a scorer"]
  fn admit(take by: SignedIn<Text>, _given: (), edit tx: Tx) -> AuthorsTurn {
    author = as_author(by)
    wait_until_alone(edit tx)
    AuthorsTurn { author }
  }
}

pub check ScorersTurn { pub scorer: Scorer }

pub ScorersTurn is verbs.Caller<Text> {
  checks = ["not an author"]
  fn admit(take by: SignedIn<Text>, _given: (), edit tx: Tx) -> ScorersTurn {
    scorer = as_scorer(by)
    wait_until_only_loads(edit tx)
    ScorersTurn { scorer }
  }
}

pub check ChiefsTurn { pub chief: Chief }

pub ChiefsTurn is verbs.Caller<Text> {
  checks = ["not a scorer", "not an author"]
  fn admit(take by: Staff<Text>, _given: (), edit tx: Tx) -> ChiefsTurn {
    chief = as_chief(by)
    wait_until_alone(edit tx)
    ChiefsTurn { chief }
  }
}

// ## Accounts

pub type Accounts {}
Accounts is tables.Shared { name = "account" }

pub fn accounts(_: Staff<Text>) -> Writable<Accounts, Everyone> { Accounts.rows() }

// ## The bank

pub type Passages {}
pub type PassageId = Id<Passages>
Passages is tables.Shared { name = "passage" }

pub Passages is row_ids.Table {
  Key = Int
  fn column() -> row_ids.Column { Passages.whole().ids_in("id") }
}

pub fn Author.passages(self) -> Writable<Passages, Everyone> { Passages.rows() }

pub type Questions {}
pub type QuestionId = Id<Questions>
Questions is tables.Shared { name = "question" }

pub Questions is row_ids.Table {
  Key = Int
  fn column() -> row_ids.Column { Questions.whole().ids_in("id") }
}

pub fn Author.questions(self) -> Writable<Questions, Everyone> { Questions.rows() }

// ## Papers

pub type Papers {}
pub type PaperId = Id<Papers>
Papers is tables.Shared { name = "paper" }

pub Papers is row_ids.Table {
  Key = Int
  fn column() -> row_ids.Column { Papers.whole().ids_in("id") }
}

pub type Items {}
Items is tables.Shared { name = "item" }

pub fn Author.papers(self) -> Writable<Papers, Everyone> { Papers.rows() }
pub fn Author.items(self) -> Writable<Items, Everyone> { Items.rows() }

pub fn Reader.papers(self) -> Rows<Papers> {
  Papers.rows().where("is_taken or {@sees_future}").read_only()
}

// A question as it's set on a paper. It has no key, since a future paper may use it again.
pub data SetQuestion is Row {
  number: Int,
  passage_id: PassageId?,
  stem: Text,
  choices: List<Text>,
  choice_order: Shuffle,
  is_withdrawn: Bool,
}

pub fn Reader.set_questions(self, edit tx: Tx, paper_id: PaperId) -> List<SetQuestion> {
  tx.all<SetQuestion>("""
    select item.number, question.passage_id, question.stem, question.choices, item.choice_order,
      question.is_withdrawn
    from {Items.rows()} join {Questions.rows()} on question.id = item.question_id
    where item.paper_id in (select id from {@papers()} where id = {paper_id}) order by item.number
    """)
}

// A passage is locked once it has been on a paper that was taken.
pub fn Reader.passages(self) -> Rows<Passages> {
  Passages.rows().where("is_locked or {@sees_future}").read_only()
}

// ## Candidates

pub type Scripts {}
pub type ScriptId = Id<Scripts>
Scripts is tables.Shared { name = "script" }

pub Scripts is row_ids.Table {
  Key = Int
  fn column() -> row_ids.Column { Scripts.whole().ids_in("id") }
}

pub type Marks {}
Marks is tables.Shared { name = "mark" }

pub fn Scorer.scripts(self) -> Writable<Scripts, Everyone> { Scripts.rows() }
pub fn Scorer.marks(self) -> Writable<Marks, Everyone> { Marks.rows() }

// A withdrawn question has no key.
pub data KeyedItem is Row { question_id: QuestionId, choice_order: Shuffle, key: Choice? }

// A scorer's scripts are marked by these, but no reply to a scorer may show them.
pub fn Scorer.keyed_items(self, edit tx: Tx, paper_id: PaperId) -> List<KeyedItem> {
  tx.all<KeyedItem>("""
    select item.question_id, item.choice_order,
      case when not question.is_withdrawn then question.key end as key
    from {Items.rows()} join {Questions.rows()} on question.id = item.question_id
    where item.paper_id = {paper_id} order by item.number
    """)
}

// ## Corrections

pub type Corrections {}
pub type CorrectionId = Id<Corrections>
Corrections is tables.Shared { name = "correction" }

pub Corrections is row_ids.Table {
  Key = Int
  fn column() -> row_ids.Column { Corrections.whole().ids_in("id") }
}

pub type TouchedPapers {}
TouchedPapers is tables.Shared { name = "touched_paper" }

pub fn Chief.corrections(self) -> Writable<Corrections, Everyone> { Corrections.rows() }
pub fn Chief.touched_papers(self) -> Writable<TouchedPapers, Everyone> { TouchedPapers.rows() }
