// Who is calling, and which rows they may reach. A statement takes each table from one of these
// functions, so a handler can't reach a table that its caller's role has no use for.
//
// Three of them have keys: `Author.questions`, `Chief.corrections` and `Scorer.items_to_mark`,
// which is only for marking. package.stet says which modules may call that one, and the few others
// that reach more than their caller is shown.

import error
import json { Json }
import keys
import sql { Everyone, Row, Rows, Writable }
import server/auth
import server/db { Tx }
import server/http { SignedIn, Staff }
import server/row_ids { Id }
import server/tables
import server/verbs { NoDatabase }
import ./shuffle { Choice, Shuffle }
import ./turns { Turn }

// ## Callers

// The library knows a role by its number. The chief examiner is its staff, and so has to be last.
pub type Role = scorer | author | chief
pub Role is Json
pub Role is Row

// The first migration adds this account, which is a chief examiner's.
const admin_id = 1

// Who sent a request. There's no hash for ADMIN_TOKEN, which no request can end.
pub type Bearer { account_id: Int, token_hash: [u8; 32]? }

fn name_of(bearer: Bearer) -> Text { "{bearer.account_id}" }

data TokenOwner is Row { id: Int, role: Role }

// The first chief examiner's token is a setting. Every other is stored, as its hash.
pub fn sign_in(request: http.SignInRequest, admin_token: keys.Key) -> auth.SignIn<Bearer> {
  proof = auth.verify_key("ADMIN_TOKEN", request.bearer(), admin_token) catch e {
    return auth.key_unavailable(e)
  }

  if proof is not none {
    admin = Bearer { account_id: admin_id, token_hash: none }
    return auth.by_proof_lookup_with_id(proof, _ => :found(admin, Int(Role.chief)), name_of)
  }

  auth.by_hash_with_id(request.bearer(), hash => {
    owner = Accounts.whole().find_by_token<TokenOwner>("token_hash", hash) else return :unknown
    :found(Bearer { account_id: owner.id, token_hash: hash }, Int(owner.role))
  }, name_of)
}

// The chief examiner may do whatever another role may.
fn has_role(caller: SignedIn<Bearer>, role: Role) -> Bool {
  caller.role == Int(role) or caller.role == Int(Role.chief)
}

pub check Author {}

fn as_author(caller: SignedIn<Bearer>) -> Author {
  if not has_role(caller, :author) { fail error.forbidden() }
  Author {}
}

pub Author is verbs.Caller<Bearer> {
  checks = ["not a scorer"]
  may_write = false
  fn admit(take by: SignedIn<Bearer>, _given: (), edit _tx: NoDatabase) -> Author { as_author(by) }
}

// Anyone who's signed in may read papers, but a scorer only those that are open.
pub check Reader { sees_unopened: Bool }

pub Reader is verbs.Caller<Bearer> {
  checks = []
  may_write = false
  fn admit(take by: SignedIn<Bearer>, _given: (), edit _tx: NoDatabase) -> Reader {
    Reader { sees_unopened: has_role(by, :author) }
  }
}

pub fn Author.reader(self) -> Reader { Reader { sees_unopened: true } }

pub check Scorer { sees_unopened: Bool }

fn as_scorer(caller: SignedIn<Bearer>) -> Scorer {
  if not has_role(caller, :scorer) { fail error.forbidden() }
  Scorer { sees_unopened: has_role(caller, :author) }
}

pub Scorer is verbs.Caller<Bearer> {
  checks = ["not an author"]
  may_write = false
  fn admit(take by: SignedIn<Bearer>, _given: (), edit _tx: NoDatabase) -> Scorer { as_scorer(by) }
}

pub fn Scorer.reader(self) -> Reader { Reader { sees_unopened: @sees_unopened } }

pub check Chief { pub account_id: Int }

pub fn as_chief(staff: Staff<Bearer>) -> Chief { Chief { account_id: staff.id.account_id } }

pub Chief is verbs.Caller<Bearer> {
  checks = ["not a scorer", "not an author"]
  may_write = false
  fn admit(take by: Staff<Bearer>, _given: (), edit _tx: NoDatabase) -> Chief { as_chief(by) }
}

pub fn Chief.author(self) -> Author { Author {} }
pub fn Chief.scorer(self) -> Scorer { Scorer { sees_unopened: true } }

// ## Callers who write
// The callers above can't be given to a route that writes. These can, and wait for their turn
// (turns.stet) as they're let in.

fn take_turn(edit tx: Tx, bearer: Bearer, turn: Turn) {
  turns.wait_for(edit tx, turn)

  // The token may have been ended during that wait.
  hash = bearer.token_hash else return
  if tx.one<Int>("select id from {Accounts.rows()} where token_hash = {hash}") is none {
    fail error.new(401, "That token has been replaced.")
  }
}

pub check AuthorsTurn { pub author: Author }

pub AuthorsTurn is verbs.Caller<Bearer> {
  checks = ["not a scorer"]
  fn admit(take by: SignedIn<Bearer>, _given: (), edit tx: Tx) -> AuthorsTurn {
    author = as_author(by)
    take_turn(edit tx, by.id, :alone)
    AuthorsTurn { author }
  }
}

pub check ScorersTurn { pub scorer: Scorer }

pub ScorersTurn is verbs.Caller<Bearer> {
  checks = ["not an author"]
  fn admit(take by: SignedIn<Bearer>, _given: (), edit tx: Tx) -> ScorersTurn {
    scorer = as_scorer(by)
    take_turn(edit tx, by.id, :with_other_loads)
    ScorersTurn { scorer }
  }
}

pub check ChiefsTurn { pub chief: Chief }

pub ChiefsTurn is verbs.Caller<Bearer> {
  checks = ["not a scorer", "not an author"]
  fn admit(take by: Staff<Bearer>, _given: (), edit tx: Tx) -> ChiefsTurn {
    chief = as_chief(by)
    take_turn(edit tx, by.id, :alone)
    ChiefsTurn { chief }
  }
}

pub check AccountsTurn {}

pub AccountsTurn is verbs.Caller<Bearer> {
  checks = ["not a scorer", "not an author"]
  fn admit(take by: Staff<Bearer>, _given: (), edit tx: Tx) -> AccountsTurn {
    take_turn(edit tx, by.id, :for_accounts)
    AccountsTurn {}
  }
}

// ## Accounts

pub type Accounts {}
Accounts is tables.Shared { name = "account" }

pub fn AccountsTurn.accounts(self) -> Writable<Accounts, Everyone> { Accounts.rows() }

// ## The bank

pub type Passages {}
pub type PassageId = Id<Passages>
Passages is tables.Shared { name = "passage" }

pub Passages is row_ids.Table {
  Key = Int
  fn column() -> row_ids.Column { Passages.whole().ids_in("id") }
}

pub fn Author.passages(self) -> Writable<Passages, Everyone> { Passages.rows() }

pub type Questions {}
pub type QuestionId = Id<Questions>
Questions is tables.Shared { name = "question" }

pub Questions is row_ids.Table {
  Key = Int
  fn column() -> row_ids.Column { Questions.whole().ids_in("id") }
}

pub fn Author.questions(self) -> Writable<Questions, Everyone> { Questions.rows() }

// ## Papers

pub type Papers {}
pub type PaperId = Id<Papers>
Papers is tables.Shared { name = "paper" }

pub Papers is row_ids.Table {
  Key = Int
  fn column() -> row_ids.Column { Papers.whole().ids_in("id") }
}

pub type Items {}
Items is tables.Shared { name = "item" }

pub fn Author.papers(self) -> Writable<Papers, Everyone> { Papers.rows() }
pub fn Author.items(self) -> Writable<Items, Everyone> { Items.rows() }

pub fn Reader.papers(self) -> Rows<Papers> {
  Papers.rows().where("is_open or {@sees_unopened}").read_only()
}

// A question as it's set on a paper. It has no key, since a future paper may use it again.
pub data SetQuestion is Row {
  number: Int,
  passage_id: PassageId?,
  stem: Text,
  choices: List<Text>,
  choice_order: Shuffle,
  is_withdrawn: Bool,
}

pub fn Reader.questions_on(self, paper_id: PaperId) -> Rows<SetQuestion> {
  """
    select item.number, question.passage_id, question.stem, question.choices, item.choice_order,
      question.is_withdrawn
    from {Items.rows()} join {Questions.rows()} on question.id = item.question_id
    where item.paper_id in (select id from {@papers()} where id = {paper_id})
    """
}

pub fn Reader.passages_on(self, paper_id: PaperId) -> Rows<Passages> {
  Passages.rows()
    .where("""
      id in (select question.passage_id
        from {Items.rows()} join {Questions.rows()} on question.id = item.question_id
        where item.paper_id in (select paper.id from {@papers()} where paper.id = {paper_id}))
      """)
    .read_only()
}

// ## Candidates

pub type Scripts {}
pub type ScriptId = Id<Scripts>
Scripts is tables.Shared { name = "script" }

pub Scripts is row_ids.Table {
  Key = Int
  fn column() -> row_ids.Column { Scripts.whole().ids_in("id") }
}

pub type Marks {}
Marks is tables.Shared { name = "mark" }

pub fn Scorer.scripts(self) -> Writable<Scripts, Everyone> { Scripts.rows() }
pub fn Scorer.marks(self) -> Writable<Marks, Everyone> { Marks.rows() }

// An upgrade runs before the server has any caller.
pub fn scripts_to_upgrade() -> Writable<Scripts, Everyone> { Scripts.rows() }

// There's no `counted_key` if the question has been withdrawn, as it then counts for nobody.
pub data ItemToMark is Row { question_id: QuestionId, choice_order: Shuffle, counted_key: Choice? }

// A scorer's scripts are marked by these, but no reply to a scorer may show them.
pub fn Scorer.items_to_mark(self, edit tx: Tx, paper_id: PaperId) -> List<ItemToMark> {
  tx.all<ItemToMark>("""
    select item.question_id, item.choice_order,
      case when not question.is_withdrawn then question.key end as counted_key
    from {Items.rows()} join {Questions.rows()} on question.id = item.question_id
    where item.paper_id = {paper_id} order by item.number
    """)
}

// ## Corrections

pub type Corrections {}
pub type CorrectionId = Id<Corrections>
Corrections is tables.Shared { name = "correction" }

pub Corrections is row_ids.Table {
  Key = Int
  fn column() -> row_ids.Column { Corrections.whole().ids_in("id") }
}

pub type TouchedPapers {}
TouchedPapers is tables.Shared { name = "touched_paper" }

pub fn Chief.corrections(self) -> Writable<Corrections, Everyone> { Corrections.rows() }
pub fn Chief.touched_papers(self) -> Writable<TouchedPapers, Everyone> { TouchedPapers.rows() }

// ## Publications

pub type Publications {}
pub type PublicationId = Id<Publications>
Publications is tables.Shared { name = "publication" }

pub Publications is row_ids.Table {
  Key = Int
  fn column() -> row_ids.Column { Publications.whole().ids_in("id") }
}

pub type PublishedResults {}
PublishedResults is tables.Shared { name = "published_result" }

pub fn Chief.publications(self) -> Writable<Publications, Everyone> { Publications.rows() }

pub fn Chief.published_results(self) -> Writable<PublishedResults, Everyone> {
  PublishedResults.rows()
}

// A scorer is shown only a script's last published grade, which marked_scripts.stet picks out.
pub fn Scorer.published_results(self) -> Rows<PublishedResults> {
  PublishedResults.rows().read_only()
}

// ## Former names

// Only the database adds to these, as a script is renamed.
pub type FormerNames {}
FormerNames is tables.Shared { name = "former_name" }

pub fn Chief.former_names(self) -> Rows<FormerNames> { FormerNames.rows().read_only() }
