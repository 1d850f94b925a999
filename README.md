# Question bank

An exam board's question bank, as an HTTP service on Postgres. A question is reused on several
papers, with its choices in a different order on each. When the chief examiner corrects a key,
merges duplicates or withdraws a question, the service repairs future papers, rescores past ones,
and reports every paper touched and every candidate whose grade moves. NOTES.md has the decisions
that the spec left open.

## Running it

Postgres 14 or later has to be installed. This serves http://127.0.0.1:8080 on a development
database:

    export ADMIN_TOKEN=$(openssl rand -hex 16)
    stet run

`stet release` writes the program to out/. It reads ADMIN_TOKEN, DATABASE_URL, and optionally HOST,
PORT and HOSTS (the names that it answers to). ADMIN_TOKEN signs in the first chief examiner.

In another shell with the same ADMIN_TOKEN, this sets a wrongly keyed question, and then corrects it:

    api() { curl -sS "127.0.0.1:8080$1" -H "Authorization: Bearer $ADMIN_TOKEN" ${2:+--json "$2"}; echo; }

    api /questions '{"stem": "The capital of France?", "choices": ["Paris", "Lyon", "Nice"], "key": 2}'
    api /papers '{"title": "Geography", "items": [{"question_id": 1, "choice_order": [3, 1, 2]}],
      "boundaries": [{"grade": "pass", "percent": 50}, {"grade": "fail", "percent": 0}]}'

    # The paper prints A Nice, B Paris and C Lyon.
    edition=$(api /papers/1 | sed 's/.*"edition":"\([^"]*\)".*/\1/')
    api /papers/1/take "{\"edition\": \"$edition\"}"
    api /papers/1/scripts '{"scripts": [{"candidate": "ann", "answers": ["B"]}, {"candidate": "bo", "answers": ["C"]}]}'

    # Ann moves from fail to pass, and Bo the other way.
    fix='{"kind": "rekey", "question_id": 1, "key": 1, "reason": "The capital is Paris"}'
    api /corrections/preview "$fix"
    api /corrections "$fix"
    api /scripts/1

## Routes

Callers send a bearer token. The chief examiner may use every route.

| Route | Who else | What it does |
|-|-|-|
| `POST /accounts` | | Adds `{name, role}`. The role is `author`, `scorer` or `chief` |
| `POST /accounts/:id/token` | | Issues a token, which ends the account's last one |
| `POST /passages`, `PUT /passages/:id` | Authors | Saves `{title, text}` |
| `POST /questions`, `PUT /questions/:id` | Authors | Saves `{stem, choices, key, passage_id?}` |
| `GET /passages`, `/passages/:id`, `/questions?passage_id=`, `/questions/:id` | Authors | Reads the bank |
| `POST /papers`, `PUT /papers/:id` | Authors | Saves a future paper: `{title, boundaries, items: [{question_id, choice_order?}]}` |
| `GET /papers/:id/scheme` | Authors | Shows each question's order and key letter |
| `GET /papers`, `/papers/:id` | Authors, scorers | Lists papers, or prints one as candidates see it, with its `edition` |
| `POST /papers/:id/take` | | Takes `{edition}`, and fixes the paper for good. Call it before handing the paper out |
| `POST /papers/:id/scripts` | Scorers | Loads and marks `{scripts: [{candidate, answers}]}`. Each answer is a letter, or null |
| `GET /papers/:id/scripts?candidate=` | Scorers | Lists current marks and grades |
| `GET /scripts/:id` | Scorers | Shows what a candidate picked, and every mark that they've had |
| `POST /corrections/preview` | | Returns a correction's impact report, and changes nothing |
| `POST /corrections` | | Makes the correction, and returns its impact report |
| `GET /corrections?question_id=`, `/corrections/:id` | | Lists past corrections, or shows one's report again |

Choices are numbered from 1 as their author wrote them, so a `choice_order` of `[3, 1, 2]` prints the
third under A. A correction has a `question_id`, a `reason` and one of these:

- `"kind": "rekey", "key": 1`
- `"kind": "withdraw"`
- `"kind": "merge", "into": 7, "pairing": [2, 3, 1]`. The pairing has the survivor's choice for each
  of the duplicate's. Without it, choices are paired by their exact words.

A report's `papers` each have an `effect` (`rescored`, `rekeyed`, `question_replaced` or
`question_removed`), the question's `numbers` there, how many `candidates` were rescored, and the
`grade_moves`, with marks before and after.

Lists take `limit` and `after`, which is the last page's `next`. A write that's sent again with the
same `idempotency-key` header isn't done twice, apart from issuing a token. An error is
`{error, code?, field?}`.

## What's proved, and what isn't

These are **proved** of the functions that make each decision, for every call that returns:

- A letter is recorded as the choice that was printed beside it, and a blank as a blank. Answers are
  refused for their letters exactly when one wasn't printed (letters.stet).
- A merge passes the check only if the choices pair up one to one and the keys agree. A given pairing
  that does so passes, unless it separates two choices with the same words (pairing.stet).
- A merge leaves the key that a question is marked by as it was. A later key goes to just the choice
  that was paired with it (changes.stet).
- A repaired future paper loses the withdrawn question and no other. A survivor takes its duplicate's
  place with each partner under the same letter, unless it's on the paper already (changes.stet).
- Marks count the right answers to questions that aren't withdrawn, and the grade is that of the
  highest boundary reached (marking.stet).
- Rescoring gives each script that it's handed a new version of its marks, and lists exactly those
  whose grade moves (rescoring.stet).

The **database checks** these at every commit, whichever route writes: a taken paper's numbers and
orders never change, nor does locked wording, no answer or mark is updated or deleted, a duplicate's
key agrees with its survivor's, and no future paper has a withdrawn or merged question.

The rest is **only tested**: finding all the papers, duplicates and scripts that a correction
touches, saving the results, the report as it's sent, locking what a taken paper printed, and who may
see what. The tests include generated histories against a plain model, races, crashes and the largest
requests. On four cores, a correction that rescored a million scripts took 19 seconds.
