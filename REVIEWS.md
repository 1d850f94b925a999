# Reviews

## 2027-01-07, at aaf5169

**No bug found.** All of this went through the built server, on Postgres.

- 200 random histories, checked against a model written for this review. They had chains of merges,
  new keys, withdrawals, loads, publications and renamings, with 2 to 26 choices.
- Odd names, choices and grades, bad ids and bodies, nearly every route as a stranger and in each
  role, repeats under an idempotency key, and README.md's example.
- Renamings, loads, a correction and a publication at once, and batches that share candidates.
- An upgrade of 100,000 scripts from the build before `/open`, with several spellings of one name. I
  killed the server during that upgrade and during a correction, and nothing was lost or half done.
- A million scripts on one paper, with short names and with 200-byte ones (35 s a correction), three
  such corrections at once, and one question on 2,500 papers (6 to 11 s).

### For the owner to decide

I saw each of these. None breaks a written rule, but each could hurt someone. The worst are first.

1. **An author's edit after a preview changes what the correction means.** Ann picked Lyon and Bo
   Nice, on a question with Paris, Lyon and Nice. The chief examiner previews merging it into an unused
   one with "Paris.", "Lyon." and "Nice.", by the pairing `[1, 2, 3]`. An author swaps the survivor's
   last two choices. The same merge then gets 201, and can't be undone. A later key of "Lyon." gives
   the mark to Bo, and not to Ann. A new key for an unlocked question can land on other words in the
   same way. Should a correction confirm what was previewed, as taking and publishing do?
2. **A given pairing may cross choices that look the same.** The check for the same words is byte for
   byte. Merging Paris, Lyon, Nice into "Paris", "Lyon ", "Nice " by `[1, 3, 2]` gets 201, where it gets
   409 without the trailing spaces. So does crossing café and thé, if one question spells é as e and
   U+0301. A later key then marks the wrong candidate right. Should choices be compared as names are?
3. **A script that was loaded by mistake stays, and has to be published.** Its answers can't be
   mended, it can't be removed, and a publication takes the whole pending list.
4. **A scorer can find an open paper's keys, which a future paper may reuse.** Eight invented scripts,
   each with one answer, gave both keys of a two-question paper. All eight then stayed pending.
5. **The same answers can end with different grades.** Ann's merit is published, and Bo's identical
   script is loaded afterwards. After a new key, both have 0 out of 1, but she has merit and he fail.
6. **A mended name is never published by itself.** Jon's merit is published, and he's renamed John.
   Nothing is pending, so no publication names John. If another Jon is then loaded and published, the
   paper's publications have Jon with merit and Jon with fail, told apart by `script_id`.
7. **Some invisible characters still make a second candidate.** Beside John, a load of John followed by
   U+200E or U+2060 gets 201, though U+200B gets 400. A name that's only U+200E gets 201 too.
8. **A drawn order ignores the papers that had a merged duplicate.** A taken paper printed yes, no, and
   its question was merged into a copy. In 25 of 40 tries, the copy's first paper drew yes, no again.
   Merging is how a locked question is reworded, so a reworded one can repeat its old order.
9. **A withdrawal between taking a paper and sitting it leaves the question in the booklet.** It's
   listed in `withdrawn_numbers` and counts for nobody, but candidates would still spend time on it.
10. **An empty `?candidate=` lists every script,** where a name that nobody has lists none. A client
    that looks up a blank name and takes the first result gets somebody else's grade.
11. **Batches with the same candidates in different orders hold up other writes.** Eight at once, of
    2,000 scripts each, took up to 25 s, and an author's write waited 18 s. In the same order they
    took 1.3 s, and two in different orders took 2 s. Each time, one got 201 and the rest 409.
