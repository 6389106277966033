# Notes

## Open questions
SPEC.md gives no file formats, so they are ours. These choices are the ones most worth a second look.

- **Are there sub-clauses?** We assume one level of numbering. A proposal with a sub-clause such as
  2.1 is rejected. Lettered parts such as (a) are just words of their clause.
- **When does a new numbering come into force?** We assume at the end of each amendment. All of one
  amendment's numbers and quotations are read against the text as it stood before that amendment.
- **What becomes of a reference to a struck clause?** We reject the amendment, unless it also rewords
  or strikes the clause that refers. A later amendment can't mend it.
- **What about a range, as in "clauses 2 to 4"?** A move or an insertion can change what it covers,
  so we reject it and ask for a list.

## Rules that must always hold
1. Applying the combined amendment to the original gives exactly the text that the separate
   amendments give, applied in order.
2. A cross-reference keeps pointing at the same clause, wherever that clause goes.
3. An instruction whose quoted words are absent or ambiguous is rejected, and never guessed at.
4. No clause is lost, repeated or put out of order unless an instruction says so.
5. A change that was later undone doesn't appear in the combined amendment.
6. The table gives each original clause's real number in the final text, or says that it was struck.
7. If any instruction is rejected, nothing is printed that could be taken for a result.
