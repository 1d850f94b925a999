# Notes

## Open questions about the spec
None.

## Rules that must always hold
1. My recorded answer is the choice that I picked, however my paper was shuffled, and whatever is
   edited, corrected or merged later.
2. Two questions are merged only if their choices pair up one to one, choices with the same words are
   paired, and their keys agree, so a merge never changes my marks. A given pairing applies only to
   the questions as they were previewed. Afterwards, nobody can reword the survivor or its passage.
3. A paper is taken only with the booklet, boundaries and keys that the chief examiner confirmed, and
   then keeps its question numbers.
4. A rescoring never overwrites or loses my earlier marks.
5. A correction reaches every paper that uses the question, or a duplicate that was merged into it.
   No future paper keeps a withdrawn question, and no past one is left marked by an old key.
6. The impact report lists every paper touched and every candidate whose grade moves, and no others. A
   publication has exactly the results that the chief examiner confirmed. Both read the same ever after.
7. Once my grade has been published, no correction leaves me with a lower one. Apart from such a held
   grade, every mark and grade is what it would have been if nothing had been published.
8. No load or renaming gives a candidate a second script on a paper, even if they overlap.
9. Renaming never changes a script's id, answers, marks or grades, or a past report or publication.
10. Only the chief examiner makes corrections, publishes and renames scripts. Scorers aren't shown
    keys, and authors don't see candidates or learn of publications.
11. A scorer can neither read a paper nor have anything marked against it until the chief examiner
    has opened it.
12. Once a token has been ended, no write of its gets a turn. One that has its turn already finishes.
13. Reads and the ending of a token never wait for a correction.

## Other rules

### Questions and papers
- Authors can't edit a question once it has been on a taken paper or part of any correction, nor a
  passage once it has been on a taken paper. To reword one, write a new question, and have the chief
  examiner merge the old one into it.
- A question keeps its number of choices while it's on a paper, and is on each paper at most once.
- An order that an author gives, or that a merge carries over, may repeat another paper's.
- All four editions go by content, so undoing a change brings the earlier one back. In a
  `questions_edition`, a passage is its title and text, so an exact copy of it counts as the same.

### Marks and grades
- A question has one key and is worth one mark. A wrong answer or a blank costs nothing.
- A paper's boundaries are whole percentages, one of which is 0. Marks aren't rounded up to reach one.
- A grade is higher if its boundary has a higher percent, and any grade is higher than none.
- Only a published grade is protected, so an improved one can fall again until it's published, and so
  can a late script's. It's protected by script, so it stays with one that's renamed.

### Corrections
- Nothing replaces a withdrawn question. A future paper that's left empty can't be taken until an
  author refills it.
- Duplicates may have different stems and passages. A merge doesn't lock the duplicate's passage.
- A taken paper that had both duplicates keeps and counts both.
- Every correction adds new marks to each script on the papers that it touches, even if they're the
  same. A script that's loaded later is marked by the keys as they are then.
- A preview reserves nothing, so the correction's own report also has what was loaded in between.

### Scripts
- One bad script refuses its whole batch.
- A candidate may have several scripts on a paper from before names were compared in NFC. Each is
  found, rescored and published as any other is, and the name is free only once all have been renamed.
  Respelling one of them gets 409 `already_loaded`, though sending exactly its own name succeeds.
- An old script may have a name that would now be refused. It's still found by that name, but a
  renaming to it gets 400, even of that script.

### Access
- Scorers may infer an open paper's keys from marks, even keys that are reused. They may also infer
  that hidden papers exist, from gaps in ids and from drawn orders.
- Only changing its setting ends ADMIN_TOKEN. A new token for the first account doesn't.

### Waiting
- A publication or a renaming that overlaps a correction, a load, a publication or a renaming ends as
  if one of them had wholly come first.
- Other writes to the bank wait while a correction or a publication runs. A write may queue for 30
  seconds, and then has 30 more, or 10 minutes if it's one of those two. One that runs out of time as
  it waits gets 503, and changes nothing.
- A write only queues once half of SQL_POOL are waiting or running. After about 3 seconds there, the
  server's library may refuse it with that 503 too. It does that to a correction or a publication, and
  to other writes if hundreds are queued.
- A shutdown waits about 9 seconds for a correction or a publication, and then undoes it.

### Sizes
- A question has 2 to 26 different choices of up to 1,000 bytes. A stem may have 10,000 bytes, a
  passage 50,000, a title or a candidate 200, a grade 40 and a reason 2,000. A paper may have 500
  questions, and a batch 2,000 scripts.
- One correction can rescore a million scripts. If its marks and report outgrow 2 GiB, it fails and
  changes nothing. One publication can take a million too, however long their names are.
