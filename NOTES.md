# Notes

## Open questions about the spec
- **What does a withdrawal do to marks?** Here the question counts for nobody: it leaves both the
  candidate's marks and the total, and grade boundaries are percentages. Some boards give everyone
  the mark instead.
- **May a rescoring lower a grade?** Here it may, and the impact report lists those who go down as
  well as those who go up. The chief examiner can preview that first.
- **Can a scorer mend answers that were typed in wrongly?** Not here. Loaded answers are final.

## Rules that must always hold
1. My recorded answer is the choice that I picked, however my paper was shuffled, and whatever is
   edited, corrected or merged later.
2. Two questions are merged only if their choices pair up one to one and their keys agree, so a
   merge never changes my marks.
3. A paper that I've taken keeps its question numbers.
4. A rescoring never overwrites or loses my earlier marks.
5. A correction reaches every paper that uses the question, or a duplicate that was merged into it.
   No future paper keeps a withdrawn question, and no past one is left marked by an old key.
6. The impact report lists every paper touched and every candidate whose grade moves, and no others.
7. Only the chief examiner makes corrections. Scorers see neither keys nor future papers, and
   authors don't see candidates.
