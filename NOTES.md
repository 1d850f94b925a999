# Notes

## Open questions about the spec
None.

## Rules that must always hold
1. My recorded answer is the choice that I picked, however my paper was shuffled, and whatever is
   edited, corrected or merged later.
2. Two questions are merged only if their choices pair up one to one and their keys agree, so a
   merge never changes my marks.
3. A paper that I've taken keeps its question numbers.
4. A rescoring never overwrites or loses my earlier marks.
5. A correction reaches every paper that uses the question, or a duplicate that was merged into it.
   No future paper keeps a withdrawn question, and no past one is left marked by an old key.
6. The impact report lists every paper touched and every candidate whose grade moves, and no others.
   It reads the same ever after, even if a script is renamed.
7. Only the chief examiner makes corrections, publishes and renames scripts. Scorers aren't shown
   keys, and authors don't see candidates or learn of publications.
8. Once a token has been ended, no write of its gets a turn. One that has its turn already finishes.
9. A scorer can neither read a paper nor have anything marked against it until the chief examiner
   has opened it.
10. A paper is taken only with the boundaries and keys that the chief examiner confirmed.
11. No load or renaming gives a candidate a second script on a paper, even if they overlap.
12. Once my grade has been published, no correction leaves me with a lower one.
13. A publication has exactly the results that the chief examiner confirmed, and reads the same ever
    after, even if a script is renamed.
14. Apart from a held grade, every mark and grade is what it would have been if nothing had been
    published.
15. Renaming never changes a script's id, answers, marks or grades.
16. A merge always pairs choices that have the same words, and a given pairing applies only to the
    questions as they were previewed.
17. After a merge, nobody can reword the survivor or its passage.
18. Reads and the ending of a token never wait for a correction.

## Other rules
- A question has one key and is worth one mark. A wrong answer or a blank costs nothing.
- A paper's boundaries are whole percentages, one of which is 0. Marks aren't rounded up to reach one.
- Loaded answers and a taken paper's boundaries are final.
- A withdrawn question counts for nobody: it leaves both a candidate's marks and the total.
- A rescoring may lower a grade, but only as far as the script's last published one. So an improved
  grade can fall again until it's published, and a late script isn't protected until it is.
- A published grade is protected by script. It stays with a renamed script, and a candidate who has
  two scripts from before names were compared in NFC keeps a grade for each.
- A grade is higher if its boundary has a higher percent, and any grade is higher than none.
- If all of a taken paper's questions are withdrawn, its candidates have 0 out of 0, and no grade
  unless one was published. A script with no grade can't be published.
- A withdrawal closes the gap in a future paper, and nothing replaces the question. A paper that's
  left empty can't be taken until an author refills it.
- A paper can be taken only in its current edition, so it has to be printed again after an edit or a
  repair that changes what it prints.
- All four editions go by content, so undoing a change brings the earlier one back. In a
  `questions_edition`, a passage is its title and text, so an exact copy of it counts as the same.
- Corrections treat a taken paper the same, open or not. Papers that were taken before opening was
  added are open.
- Authors can't edit a question once it has been on a taken paper or part of any correction, nor a
  passage once it has been on a taken paper or a merge's survivor. To reword one, write a new
  question, and have the chief examiner merge the old one into it.
- A past survivor's passage is locked as it stood at the upgrade, even if that survivor has since been
  merged into another. A merge doesn't lock the duplicate's passage.
- A question keeps its number of choices while it's on a paper, and is on each paper at most once.
- Saving a paper keeps the order of each question that's already on it, unless the request gives
  another. A newly added question with no order gets one that no other paper has, while any is left.
  An order that an author gives, or that a merge carries over, may repeat another paper's.
- Duplicates may have different stems and passages. Choices with the same words have to be paired,
  which includes the words of the duplicates that were merged into either question earlier. A past
  merge stands, even if it crossed words that now count as the same.
- A taken paper that had both duplicates keeps and counts both. A future one keeps the survivor.
- Withdrawals and merges are final. A merged question is corrected through its survivor.
- Every correction adds new marks to each script on the papers that it touches, even if they're the
  same. A script that's loaded later is marked by the keys as they are then.
- A preview reserves nothing, so the correction's own report also has what was loaded in between.
- A publication or a renaming that overlaps a correction, a load, a publication or a renaming ends as
  if one of them had wholly come first.
- The pending list has names, so renaming a script that's on it changes its `results_edition`.
- Nothing that was stored before publishing was added counts as published.
- One bad script refuses its whole batch.
- Scripts that were stored before names were compared in NFC all stay, and are found and rescored,
  even if one candidate has several or a name would now be refused. Such a candidate's name is free
  only once all of their scripts have been renamed. A name that would now be refused gets 400 in a
  renaming, even of the script that has it.
- One of those scripts can't be respelt while another on its paper has the same name. That gets 409
  `already_loaded`, though sending exactly the name that it has succeeds.
- Scorers may infer an open paper's keys from marks, even keys that are reused. They may also infer
  that hidden papers exist, from gaps in ids and from drawn orders.
- Other writes to the bank wait while a correction or a publication runs, but reads, previews and
  writes to accounts go on. A write may queue for 30 seconds, and then has 30 more, or 10 minutes if
  it's one of those two. One that runs out of time as it waits gets 503, and changes nothing.
- A write only queues once half of SQL_POOL are waiting or running. After about 3 seconds there, the
  server's library may refuse it with that 503 too. It does that to a correction or a publication, and
  to other writes if hundreds are queued.
- A shutdown waits about 9 seconds for a correction or a publication, and then undoes it.
- Only changing its setting ends ADMIN_TOKEN. A new token for the first account doesn't.
- Nothing is ever deleted.
- One correction can rescore a million scripts. If its marks and report outgrow 2 GiB, it fails and
  changes nothing.
- One publication can take a million scripts too, however long their names are.
- Sizes: 2 to 26 different choices of 1,000 bytes, a stem of 10,000, a passage of 50,000, a title or a
  candidate of 200, a grade of 40, a reason of 2,000, 500 questions on a paper, and 2,000 scripts in
  a batch.
