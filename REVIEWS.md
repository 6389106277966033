# Reviews

## 2027-01-08, at ee46ed8 (after ranges)

**Tried:** about 80 wordings of ranges and references, and the gaps that README.md and NOTES.md
name. Files that were cut short, doubled, nested, linked and piped back in. 12,000 random histories
with parts, ranges and clauses put back, which all agreed with a model written for this review.
20,000 more with random wordings, which found one panic, of bug 1's kind. Large inputs, such as
20,000 clauses reversed or put back, 20,000 ranges in one clause and 500 amendments, each took under
2 s.

Below, "as clause 7" means after the six clauses `1. One.` to `6. Six.`, and "the old build" is
6b5c81c, from just before ranges.

### Bugs

**1. Another document's list that starts with a range crashes the command, or blocks an amendment.**

| Proposal | Amendment | What it did |
|-|-|-|
| `1. Clauses 12 to 14 and 16 of the Roads Act apply.` | `Insert at the start: "New."`, or an empty file | Exit 101, "The index is out of range" |
| `1. Clauses 2.1 to 2.4 and 6 of the Lease apply.` | none | Exit 101, "the text in force has no labels" |
| `Clauses 2 to 4 and 6 of the Roads Act apply.` as clause 7 | `Strike clause 3` and `Insert after clause 3: "New."` | Exit 1, `this changes what "clauses 2 to 4" covers in clause 7` |

It also panics on `clauses 12 to 14 and 20 to 22 of the Roads Act` and `clauses 2 to 4A and 6 of the
Roads Act`. If an amendment inserts the first row's words, it's accepted and the next one panics.

The right answer is exit 0, with those words left alone. README.md says that a reference followed by
a document's title is ordinary words, and the old build gives that answer for all three rows.
`Clauses 10 and 12 to 14 of the Roads Act` still works.

**2. The Roads Act's range is renumbered as ours, with no warning, in a list with only commas.**
- Input: `Clauses 2 to 4, 6, 8 of the Roads Act apply.` as clause 7, and
  `Insert at the start: "New."`
- It did: exit 0, with `Clauses 3 to 5, 6, 8 of the Roads Act apply.`
- Right: leave it alone, as it does `Clauses 2, 4, 6 of the Roads Act`, or reject it as a range
  inside a list. The old build rejects it. README.md warns that a number after a comma may be missed,
  but here the final text cites other clauses of the Act.

**3. "Inclusive" still hides the words after a range, which then goes wrong with no warning.**
Each of these is clause 7, with `Insert at the start: "New."`, and exits with 0.

| `Clauses 2 to 4 inclusive …` | Becomes `Clauses 3 to 5 inclusive …`, so that |
|-|-|
| `as well as 6 apply.` | the 6 names the wrong clause |
| `(Fees) and 6 apply.` | the 6 names the wrong clause |
| `(Fees) of the Roads Act apply.` | the Act's clauses are renumbered |
| `and clause 6 of the Roads Act apply.` | it has guessed whose range this is |

Each should be rejected, as in the old build. NOTES.md says that an inclusive range "is rejected if
it goes on as in 'and 6' or 'of the Roads Act'". Without "inclusive", the first and the last are
rejected today.

### For the owner to decide
README.md or NOTES.md allows each of these. Each exits with 0 and gives no warning, unless it says
otherwise.

- **An unrelated edit turns off the check on a range.** With `Clauses 2 to 4 do not apply to
  charities.` as clause 7, take `Move clause 3 after clause 6` together with a `Reword` that only
  changes "charities" to "schools". It gives `Clauses 2 to 3`, and the old clause 3 has left the
  range. A replacement that quotes the range just as context turns it off too, and so does one that
  changes an end. A range in a new clause loses that clause in the same way. Should there be a warning?
- **The combined amendment can puzzle a resident.** `Move clause 4 to the start`, and then
  `Insert at the end: "Clauses 1 to 3 apply."`, is printed with `Clauses 4 to 2 apply.` An insertion
  inside a range is printed with a `Reword` that changes no word.
- **A range in the heading can't be changed.** Every insertion inside it is rejected, and staff have
  to edit the published heading to go on.
- **Some numbers are left behind, and then name the wrong clause.** That's the last number in
  `clauses 2 to 4, 6 apply`, though the ticket refuses a range inside a list. It's also the last in
  `clauses 2 to 5, except 3`, `clause 2 up to 4`, `clause 2 to and including 4`,
  `clauses 1 and 3, as well as 2` and `clause 1 of this proposal as well as 2`. Nothing is renumbered
  in `clause(s) 2 to 4`, `section 3` or `clause 2 of Part 1`. Nor is it, under the heading
  `Market Rules`, in `clause 2 of the Draft Market Rules` or `CLAUSE 2 OF THE RULES APPLIES`.
- **Some letters are left behind:** the `(b)` in `(b) above` and in `clause 1(a) but not (b)`.
- **Some of another document's numbers are changed:** `clauses 2 to 4, both inclusive, of the Roads
  Act`, `clauses 2 to 5, except clause 3, of the Roads Act`, the 3 in `clauses 2 to 5 (except clause
  3) of the Roads Act`, `clause 2 in the Roads Act` and `the Lease, clause 2`. Each ticket has left
  more such wordings. Should the command list the references that it renumbered, for staff to check?
