# Question bank

This is an exam board's bank of multiple-choice questions, as an HTTP service on Postgres. A board
reuses each question on several papers, with its choices in a different order on each, so a mistake
in one question can reach many candidates. When the chief examiner corrects a key, merges duplicates
or withdraws a question, the service repairs future papers and rescores past ones. It reports every
paper that it touched, and every candidate whose grade moved. Once a grade has been published, no
correction lowers it.

## The words that it uses

- **Authors** write questions, the reading passages that they share, and papers. **Scorers** load
  candidates' answers. The **chief examiner** can do both, and also takes and opens papers, makes
  corrections and publishes results.
- A question's **key** is its right choice. A paper's **boundaries** are the percentages that its
  grades need, and with its keys they make its **mark scheme**.
- A paper is a **future** one until it's **taken**, which fixes it so that it can be handed out. After
  the sitting it's **opened** to scorers.
- A **script** is one candidate's answers to one paper.
- A **correction** gives a question a new key, withdraws it, or merges it. A merge retires a
  **duplicate** in favor of another question, its **survivor**, and later corrections to the survivor
  reach the papers that had either.
- An **edition** is a hash of something that the chief examiner has read, such as a printed paper.
  They send it back when they act, and are refused if what they read has changed since.
- To **publish** a paper's results is to record that its candidates have been told their grades.

## An example

You need Stet, Postgres 14 or later, and curl 7.82 or later. This serves http://127.0.0.1:8080 on a
development database, which Stet starts for you. ADMIN_TOKEN signs in the first chief examiner.

    ADMIN_TOKEN=only-for-this-example stet run

Once it's listening, paste this into another shell. It sets a question with the wrong key, marks two
candidates by it, and then corrects it. Its ids assume that the bank is empty.

    api() {
      curl -sS "127.0.0.1:8080$1" -H "Authorization: Bearer only-for-this-example" ${2:+--json} ${2:+"$2"}
      echo
    }
    field() { sed "s/.*\"$1\":\"\([^\"]*\)\".*/\1/"; }

    api /questions '{"stem": "The capital of France?", "choices": ["Paris", "Lyon", "Nice"], "key": 2}'
    api /papers '{"title": "Geography", "items": [{"question_id": 1, "choice_order": [3, 1, 2]}],
      "boundaries": [{"grade": "pass", "percent": 50}, {"grade": "fail", "percent": 0}]}'

    # The paper prints A Nice, B Paris and C Lyon.
    edition=$(api /papers/1 | field edition)
    scheme=$(api /papers/1/scheme | field scheme_edition)
    api /papers/1/take "{\"edition\": \"$edition\", \"scheme_edition\": \"$scheme\"}"

    # The candidates sit it, and then it's opened for marking.
    api /papers/1/open '{}'
    api /papers/1/scripts '{"scripts": [{"candidate": "ann", "answers": ["B"]}, {"candidate": "bo", "answers": ["C"]}]}'

    # Ann moves from fail to pass, and Bo the other way.
    fix='{"kind": "rekey", "question_id": 1, "key": 1, "reason": "The capital is Paris"}'
    api /corrections/preview "$fix"
    api /corrections "$fix"
    api /scripts/1

    # Both are told their grades. Ann then keeps her pass, even if the question is withdrawn.
    results=$(api /papers/1/pending | field results_edition)
    api /papers/1/publish "{\"results_edition\": \"$results\"}"
    api /corrections '{"kind": "withdraw", "question_id": 1, "reason": "Off the syllabus"}'
    api /papers/1/scripts

The first correction's reply lists Ann's move from fail to pass, and Bo's from pass to fail. The last
reply shows that Ann has 0 out of 0, and still has the pass that she was told of.

## Routes

Callers send a bearer token. The chief examiner may use every route.

| Route | Who else | What it does |
|-|-|-|
| `POST /accounts` | | Adds `{name, role}`. The role is `author`, `scorer` or `chief` |
| `POST /accounts/:id/token` | | Issues a token, which ends the account's last one |
| `POST /passages`, `PUT /passages/:id` | Authors | Saves `{title, text}` |
| `POST /questions`, `PUT /questions/:id` | Authors | Saves `{stem, choices, key, passage_id?}` |
| `GET /passages`, `/passages/:id`, `/questions?passage_id=`, `/questions/:id` | Authors | Reads the bank |
| `POST /papers`, `PUT /papers/:id` | Authors | Saves a future paper: `{title, boundaries, items: [{question_id, choice_order?}]}` |
| `GET /papers/:id/scheme` | Authors | Shows the mark scheme, as saving a paper does: each question's order and key letter, and the `scheme_edition` |
| `GET /papers`, `/papers/:id` | Authors, scorers | Lists papers, or prints one as candidates see it, with its `edition` |
| `POST /papers/:id/take` | | Takes `{edition, scheme_edition}`, and fixes the paper for good. Call it before handing the paper out |
| `POST /papers/:id/open` | | Shows a taken paper to scorers, for good. It has no body. Call it after the sitting |
| `POST /papers/:id/scripts` | Scorers | Loads and marks `{scripts: [{candidate, answers}]}`. Each answer is a letter, or null |
| `GET /papers/:id/scripts?candidate=` | Scorers | Lists current marks and grades, each with its `published_grade` |
| `GET /scripts/:id` | Scorers | Shows what a candidate picked, every mark that they've had, and their `published_grade` |
| `PUT /scripts/:id/candidate` | | Renames a script to `{candidate}`, and shows it |
| `POST /corrections/preview` | | Returns a correction's impact report and its `questions_edition`, and changes nothing |
| `POST /corrections` | | Makes the correction, and returns its impact report |
| `GET /corrections?question_id=`, `/corrections/:id` | | Lists past corrections, or shows one's report again |
| `GET /papers/:id/pending` | | Lists the `results` that are waiting to be published, with their `results_edition` |
| `POST /papers/:id/publish` | | Takes `{results_edition}`, and publishes that whole list, for good |
| `GET /papers/:id/publications`, `/publications/:id` | | Lists a paper's publications without their `results`, or shows one again |

Lists take `limit` and `after`, which is the last page's `next`. A write that's sent again with the
same `idempotency-key` header isn't done twice, apart from issuing a token. An error is
`{error, code?, field?}`. The sections below give each route's rules, and NOTES.md has the smaller
ones and the size limits.

### Writing a paper

Choices are numbered from 1 as their author wrote them, so a `choice_order` of `[3, 1, 2]` prints the
third under A. If it's left out, a question that's already on the paper keeps its order. A new one has
an order drawn that no other paper has, while any is left.

### Taking and opening a paper

The `edition` covers what's printed, and the `scheme_edition` covers the boundaries and key letters, so
a new key needs no reprint. Taking a paper gets 409 `stale_edition` if the first is out of date, and
otherwise `stale_scheme` if the second is.

A paper has `is_taken` and `is_open`. Until it's open, it doesn't exist for scorers, and the chief
examiner's loads get 409: `not_taken` for a future paper, and `not_open` for a taken one. Opening a
future paper gets 409 `not_taken`, and an open one `already_open`.

### Candidates' names

Names that are equal in Unicode's NFC are one candidate, in loads, renamings and `?candidate=`, and
each is shown as it was sent. Any other difference, including case, makes another candidate. A name
can't begin or end with a space, U+200B or U+FEFF. A candidate who's in a batch twice gets 400, and one
who already has a script on the paper gets 409 `already_loaded`.

Renaming changes one script's name, and frees the old one. It gets 409 `already_loaded` if another
script on the paper has the new name. It isn't a correction, and adds no mark. Past reports and
publications keep the name that they were made with. The pending list shows the new one, so a list
that had the script has to be read again before it's published.

### Corrections

A correction has a `question_id`, a `reason` and one of these:

- `"kind": "rekey", "key": 1` gives the question a new key.
- `"kind": "withdraw"` takes it off future papers. On a taken paper it counts for nobody, so it leaves
  both a candidate's marks and the total.
- `"kind": "merge", "into": 7, "pairing": [2, 3, 1]` merges it into a survivor. The pairing has the
  survivor's choice for each of the duplicate's. Without it, choices are paired by their words. A merge
  locks the survivor and its passage, so an edit of either gets 409 `locked`.

Withdrawals and merges are final, and a merged question is corrected through its survivor. Every taken
paper that has the question is rescored, whether or not it's open.

A preview's `questions_edition` covers the stem, choices, key and passage of the question, and of the
survivor in a merge. Any correction may send it, and gets 409 `stale_questions` if it's out of date. A
merge that gives a `pairing` has to send it, or gets 400. Every other refusal comes before those two,
and a preview ignores the field.

Throughout a merge, words are the same if they're equal in NFC once spaces, U+200B and U+FEFF are
trimmed from their ends. Any other difference, including case, makes different words. Words that
would then stand for several choices of either question, counting its earlier duplicates' words, are
compared exactly. Choices are stored and shown as they were sent.

### Impact reports

A report's `papers` each have an `effect` (`rescored`, `rekeyed`, `question_replaced` or
`question_removed`), the question's `numbers` there, how many `candidates` were rescored, and the
`grade_moves`, with marks before and after. A paper that had been published by then also has `held`,
which is how many of its scripts are held after the correction.

### Publishing, and held grades

A script is pending if it has a grade, and that isn't its last published one. Each result is
`{script_id, candidate, previous_grade, grade}`. Publishing gets 409 `stale_results` if the list has
changed since that edition, and otherwise `nothing_to_publish` if it's empty. Reading the list or
publishing it gets `not_taken` or `not_open` as a load does.

A rescoring gives a script the higher of the grade that its marks earn and its last published one.
If the published one is higher, the mark is *held*, and also has `earned_grade`, which is null if
every question has been withdrawn. A grade that stays where it was by being held isn't a move.

## Known limits

- Any chief examiner can issue a token for another's account, including the first. With that they can
  act as the other, even after their own token has been ended.
- An empty or misspelt filter, such as `?candidate=` or `?candidat=ann`, lists everything.
- `GET /corrections?question_id=` for a merged duplicate leaves out its survivor's later corrections,
  though those rescore the duplicate's papers.
- U+200E, U+2060 and other invisible characters make a second candidate, whose name looks the same.
- A drawn order ignores the papers that had a merged duplicate, so it may repeat one of theirs. It may
  also move a choice such as "None of the above", unless the author gives the order.
- No route deletes anything. A script that was loaded by mistake stays, with its answers as they
  were loaded, and is published with the rest.
- Batches that are loaded at once, with the same candidates in different orders, can hold up other
  writes for many seconds.

## What's proved, and what isn't

### Proved

The rules below are proved of the functions that make each decision, whenever those return. Each
proof stops at its function. The code and SQL that find the right keys, papers, scripts and earlier
duplicates for it, and that save its answer, aren't proved. The two lists after this one cover them.

- A question prints every choice, under letters that run from A with none repeated. A letter is
  recorded as the choice that was printed beside it, and a blank as a blank. Answers are refused for
  their letters exactly when one wasn't printed (letters.stet).
- Two questions pass the check for a merge only if their choices pair up one to one, their keys agree,
  and choices with the same words are paired. That includes the words of their earlier duplicates.
  Any given pairing that meets those conditions passes (pairing.stet).

  "The same words" are as above, though the trimming and the NFC themselves are only tested
  (pairing.tests and merges.tests). Nothing checks that the choices in a given pairing mean the same.
- With no pairing given, two questions pass exactly if some pairing meets those conditions and gives
  each choice a partner with the same words. That's then the one that is used (pairing.stet).
- A new key changes only the key, and a withdrawal only whether the question counts. A merge leaves
  the key that a question is marked by as it was. If a later correction is applied to both a duplicate
  and its survivor, their keys still agree, and they're withdrawn together (changes.stet).
- A withdrawal removes that question from a future paper, and no other. The rest keep their order, and
  none is repeated. A merge puts the survivor in the duplicate's place, with each choice under its
  partner's letter. If the survivor is there already, the duplicate is just removed (changes.stet).
- Marks count the right answers to questions that aren't withdrawn, and they earn the grade of the
  highest boundary reached. If every question is withdrawn, they earn no grade (marking.stet).
- A rescoring leaves a script with at least its published grade. If that's higher than the grade that
  it earns, the mark is held, and shows both. Publishing changes nothing else about a mark
  (marking.stet).
- Rescoring gives each script that it's handed a new version of its marks, and lists exactly those
  whose grade moves, once each (rescoring.stet).

### Checked by the database

The database checks these at run time, whichever route writes. src/database.stet begins with a guide
to its tables and rules.

- Taking a paper locks its questions and passages. Its numbers and orders then never change, nor does
  locked wording. The paper itself can only be opened, which can't be undone or done earlier.
- A merge locks its survivor and the survivor's passage. That an upgrade locks the passages of past
  survivors is only tested (upgrade.tests).
- A script is added only to an open paper. It's added or given another NFC name only if none there
  has that name. The server works out the NFC, which is only tested (candidates.tests, renaming.tests
  and upgrade.tests).
- A script's id, paper and answers never change. Each name that it gives up is kept, and is never
  updated or deleted.
- No answer, mark or correction is updated or deleted, and a correction's list of papers never
  changes. No paper, question or passage is deleted.
- A withdrawal, a merge or a new key for a locked question needs a stored correction that says so.
  Withdrawals and merges can't be undone.
- After a new key or a withdrawal, every script that had the question, or a duplicate of it, has new
  marks from that correction. The marks of each paper's first 100 scripts are also counted again from
  their answers. The other scripts' marks aren't, nor is any grade.
- A correction lists every paper that still has its question, or a duplicate that's merged into it.
- A duplicate's key agrees with its survivor's, and no future paper has a withdrawn or merged question.
- No publication or published result is updated or deleted, and a past publication gains no result.
- No rescoring's mark has a lower grade than its script's last published one.

### Only tested

The rest is only tested:

- That the marks and grades which are saved are the right ones, including a script's first, and that a
  report has just the right papers and candidates. Generated histories are compared with a plain
  model. They have 2 to 5 choices, four sets of boundaries, both ways of pairing, passages and
  authors' edits (model.tests).
- That the pending list has just the right scripts, that its edition changes exactly when it does,
  and that a publication has the list that was confirmed. That each script's last published grade is
  found, and that a report counts those that are held (model.tests and holding.tests).
- That a merge's check is given the words of both questions' earlier duplicates (merges.tests).
- That a given pairing applies only to the questions as they were previewed, and that their edition
  changes exactly when they do (previews.tests and races.tests).
- That a paper is taken only with the booklet, boundaries and keys that were approved, whatever edits
  and corrections come in between (approval.tests).
- That the editions which earlier builds handed out still stand (editions.tests).
- That a renaming adds no mark and leaves the same scripts pending, and that past reports and
  publications keep their names (renaming.tests and model.tests).
- That edits, loads, renamings, previews, corrections, publications and the taking or opening of a
  paper can overlap, and that a correction or a publication survives a crash (races.tests and
  renaming.tests).
- That a drawn order is one that no other paper has, taken or not, while any is left, and that
  saving a paper keeps its orders (papers.tests).
- Who may use each route, including any that's added later, and that a write is refused if its token
  is ended while it waits. Writes that wait hold up no other route (access.tests, accounts.tests
  and write_queue.tests).
- That no read, preview or write to an account waits for a correction or a publication, from the least
  SQL_POOL up, even to end the token that it was sent with (write_queue.tests). They do share
  connections with each other, so slow previews or reports can hold them up if the pool is small.
- That a scorer's replies don't depend on a paper that isn't open or on a key, nor an author's on the
  candidates or on a publication. Each scene is played with two versions of the secret, and the
  replies are compared byte for byte (privacy.tests). That leaves out timing, and what NOTES.md says
  that marks, ids and drawn orders give away.
- That a stored report's grade moves read the same later (model.tests). They're worked out from the
  marks, and the database would let direct SQL add a mark to a past correction.
- That previews, corrections, reports and publications read only a few rows for each script, even
  before Postgres's statistics have caught up (test/stale_statistics.py, which needs psql). That
  leaves out statistics that know of just one paper, with which the database's own check of a
  rescoring can scan all scripts for each paper. A report on a million scripts took 3 to 4 seconds to
  read, straight after its correction.
- The largest requests (the scripts in test/). On four cores, a correction that rescored a million
  scripts has taken from 20 seconds to a minute, depending on the machine. Publishing a million took
  20 to 30 seconds. The server then used 0.3 GB with short names, and 3.5 GB with the costliest.

To check all of this, run `stet prove --thorough` and then `stet test --thorough --scripts`.

## Deploying it

`stet release` writes the program to out/. It reads these settings:

- ADMIN_TOKEN has to have at least 16 bytes. `openssl rand -hex 16` makes a good one.
- DATABASE_URL names the database.
- HOST, PORT and HOSTS are optional. They say where it listens, and which names it answers to.
- SQL_POOL is how many connections it opens, which is 16 by default. Writes to the bank may use half.
  It has to be at least 5, or the server won't start, and Postgres has to allow that many for each
  copy of the server.

### Upgrading from an older build

The server upgrades its database as it starts. Some older builds have to be stopped first, and none
of these three will start again afterwards:

- Stop a build that has no `/open` route before you upgrade, since it shows scorers every taken paper.
  The papers that it took count as open. The first start then records each stored name's NFC before it
  serves, which takes about two and a half minutes for a million scripts, and resumes if it's cut off.
- Stop a build that has no `/publish` route before you publish anything. While it runs, any correction
  of its that would lower a published grade fails. Nothing that it stored counts as published.
- Stop a build that has no `/candidate` route before you rename a script, since it would show the new
  name in past reports and publications.

Past merges stand, even if they crossed words that now count as the same. The first start locks the
passage of each past survivor as it then reads, even if that survivor has since been merged into
another. From then on, a merge by an older build fails if it would leave one unlocked.
