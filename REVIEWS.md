# Reviews

## 2027-01-07, at aaf5169

**No bug found.** All of this went through the built server, on Postgres.

- 200 random histories, checked against a model written for this review. They had chains of merges,
  new keys, withdrawals, loads, publications and renamings, with 2 to 26 choices.
- Odd names, choices and grades, bad ids and bodies, nearly every route as a stranger and in each
  role, repeats under an idempotency key, and README.md's example.
- Renamings, loads, a correction and a publication at once, and batches that share candidates.
- An upgrade of 100,000 scripts from the build before `/open`, with several spellings of one name. I
  killed the server during that upgrade and during a correction, and nothing was lost or half done.
- A million scripts on one paper, with short names and with 200-byte ones (35 s a correction), three
  such corrections at once, and one question on 2,500 papers (6 to 11 s).

### For the owner to decide

I saw each of these. None breaks a written rule, but each could hurt someone. The worst are first.

1. **An author's edit after a preview changes what the correction means.** Ann picked Lyon and Bo
   Nice, on a question with Paris, Lyon and Nice. The chief examiner previews merging it into an unused
   one with "Paris.", "Lyon." and "Nice.", by the pairing `[1, 2, 3]`. An author swaps the survivor's
   last two choices. The same merge then gets 201, and can't be undone. A later key of "Lyon." gives
   the mark to Bo, and not to Ann. A new key for an unlocked question can land on other words in the
   same way. Should a correction confirm what was previewed, as taking and publishing do?
2. **A given pairing may cross choices that look the same.** The check for the same words is byte for
   byte. Merging Paris, Lyon, Nice into "Paris", "Lyon ", "Nice " by `[1, 3, 2]` gets 201, where it gets
   409 without the trailing spaces. So does crossing café and thé, if one question spells é as e and
   U+0301. A later key then marks the wrong candidate right. Should choices be compared as names are?
3. **A script that was loaded by mistake stays, and has to be published.** Its answers can't be
   mended, it can't be removed, and a publication takes the whole pending list.
4. **A scorer can find an open paper's keys, which a future paper may reuse.** Eight invented scripts,
   each with one answer, gave both keys of a two-question paper. All eight then stayed pending.
5. **The same answers can end with different grades.** Ann's merit is published, and Bo's identical
   script is loaded afterwards. After a new key, both have 0 out of 1, but she has merit and he fail.
6. **A mended name is never published by itself.** Jon's merit is published, and he's renamed John.
   Nothing is pending, so no publication names John. If another Jon is then loaded and published, the
   paper's publications have Jon with merit and Jon with fail, told apart by `script_id`.
7. **Some invisible characters still make a second candidate.** Beside John, a load of John followed by
   U+200E or U+2060 gets 201, though U+200B gets 400. A name that's only U+200E gets 201 too.
8. **A drawn order ignores the papers that had a merged duplicate.** A taken paper printed yes, no, and
   its question was merged into a copy. In 25 of 40 tries, the copy's first paper drew yes, no again.
   Merging is how a locked question is reworded, so a reworded one can repeat its old order.
9. **A withdrawal between taking a paper and sitting it leaves the question in the booklet.** It's
   listed in `withdrawn_numbers` and counts for nobody, but candidates would still spend time on it.
10. **An empty `?candidate=` lists every script,** where a name that nobody has lists none. A client
    that looks up a blank name and takes the first result gets somebody else's grade.
11. **Batches with the same candidates in different orders hold up other writes.** Eight at once, of
    2,000 scripts each, took up to 25 s, and an author's write waited 18 s. In the same order they
    took 1.3 s, and two in different orders took 2 s. Each time, one got 201 and the rest 409.

## 2027-01-07, a second review, at 55df9b7

**Two bugs found, both about waiting.** I saw no wrong mark and no lost data. I looked where the first
review hadn't, through the built server on Postgres 15 with four cores.

- A million scripts spread over 100 or 400 papers, and one large paper among 400 small ones, with
  several corrections in a row and their reports read again.
- A million scripts of 500 answers each (99 s a correction), and a chain of 300 merges with 26 choices.
- Corrections while others read a million pending results, or the largest booklet.
- SQL_POOL from 1 to 6, writes that run out of time, and a token that's ended while they wait.
- The database's connections cut during a correction, and then the same correction sent to two copies
  of the server under one idempotency key. It was undone, and then made once.
- A dump and a restore, every list a page at a time, unknown and repeated fields, and text that
  resembles SQL's own, such as a choice, a grade or a name of `NULL`.

### Bugs

1. **Reading a large correction's report just after making it takes minutes.**
   - Input: 100 open papers with the same 20 questions, and 10,000 scripts on each. Rekey one question,
     which takes 30 to 42 s, and send `GET /corrections/:id` as soon as the reply comes. Repeat with
     another question.
   - Right answer: the report in about 20 s, as when it's read two minutes later. A million scripts is
     within NOTES.md's limit. And that's just when a chief examiner who lost the reply would read it,
     since a repeat under an idempotency key gets 409 `already_done`, and is told to fetch it.
   - What it did: five of six such reads, on two new databases, took 205, 225, 230, 271 and 303 s. The
     other took 28 s. The two slow ones that I compared with the correction's reply were the same, byte
     for byte. With 400 papers of 2,500 scripts, reading at once took only 13 and 19 s.
2. **With SQL_POOL at 4 or less, a correction holds up reads and the ending of a token.**
   - Input: start with `SQL_POOL=4`, and begin a long correction, such as the one above. Have an author
     send `POST /passages`, which waits. Then send `GET /scripts/1` and `POST /accounts/:id/token`.
   - Right answer: both at once. NOTES.md says that "reads, previews and writes to accounts go on", and
     README.md that "writes that wait hold up no other route". Neither gives a least SQL_POOL, and the
     server starts with any from 1.
   - What it did: both took 27 s, until the correction ended. With `SQL_POOL=5` they took 0.02 s.
   - It also lets in a write that should be refused. I held the bank's lock from psql, had a scorer send
     12 loads, and asked to end their token. With SQL_POOL from 1 to 4, that request waited too, and one
     or two of the loads then got 201. With 5, 6 or 16, all 12 got 401.

### For the owner to decide

I saw each of these too. None breaks a written rule. The worst are first.

1. **A chief examiner can act as another, and so outlast their own dismissal.** One issued a token for
   account 1, and withdrew a question with it. The correction has `made_by` 1, as ADMIN_TOKEN's do, and
   ADMIN_TOKEN still worked, so its holder wouldn't notice. Once their own token had been ended, they
   withdrew another. No route lists accounts, or says who issued a token.
2. **A survivor's passage can be rewritten after a merge.** Ann read "The car is red" and picked red.
   Her question was merged into a copy, whose own passage had the same words and was on no taken paper.
   An author changed that one to "The car is blue", and got 200. The key was then corrected to match,
   and Ann fell from merit to fail, while Bo, who picked blue, rose to merit. The report does list both.
   Should a merge lock the survivor's passage, as it locks the survivor?
3. **A drawn order moves a choice that depends on its place.** "None of the above" wasn't last on five
   of eight papers, with no warning. An author has to give the order on every paper to prevent that.
4. **A duplicate's list of corrections stops at its merge.** Its survivor was rekeyed, which rescored
   the duplicate's paper. `GET /corrections?question_id=` for the duplicate still had only the merge,
   so someone who looks into an appeal by the paper's own question would miss the new key.
5. **A misspelt filter lists every script.** `?candidat=x` gets 200 with everyone's grades, though an
   unknown field in a body gets 400. The harm is that of the first review's tenth point.
