# Reviews

## 2027-01-08, at ee46ed8 (after ranges)

**Tried:** about 80 wordings of ranges and references, and the gaps that README.md and NOTES.md
name. Files that were cut short, doubled, nested, linked and piped back in. 12,000 random histories
with parts, ranges and clauses put back, which all agreed with a model written for this review.
20,000 more with random wordings, which found one panic, of bug 1's kind. Large inputs, such as
20,000 clauses reversed or put back, 20,000 ranges in one clause and 500 amendments, each took under
2 s.

Below, "as clause 7" means after the six clauses `1. One.` to `6. Six.`, and "the old build" is
6b5c81c, from just before ranges.

### Bugs

**1. Another document's list that starts with a range crashes the command, or blocks an amendment.**

| Proposal | Amendment | What it did |
|-|-|-|
| `1. Clauses 12 to 14 and 16 of the Roads Act apply.` | `Insert at the start: "New."`, or an empty file | Exit 101, "The index is out of range" |
| `1. Clauses 2.1 to 2.4 and 6 of the Lease apply.` | none | Exit 101, "the text in force has no labels" |
| `Clauses 2 to 4 and 6 of the Roads Act apply.` as clause 7 | `Strike clause 3` and `Insert after clause 3: "New."` | Exit 1, `this changes what "clauses 2 to 4" covers in clause 7` |

It also panics on `clauses 12 to 14 and 20 to 22 of the Roads Act` and `clauses 2 to 4A and 6 of the
Roads Act`. If an amendment inserts the first row's words, it's accepted and the next one panics.

The right answer is exit 0, with those words left alone. README.md says that a reference followed by
a document's title is ordinary words, and the old build gives that answer for all three rows.
`Clauses 10 and 12 to 14 of the Roads Act` still works.

**2. The Roads Act's range is renumbered as ours, with no warning, in a list with only commas.**
- Input: `Clauses 2 to 4, 6, 8 of the Roads Act apply.` as clause 7, and
  `Insert at the start: "New."`
- It did: exit 0, with `Clauses 3 to 5, 6, 8 of the Roads Act apply.`
- Right: leave it alone, as it does `Clauses 2, 4, 6 of the Roads Act`, or reject it as a range
  inside a list. The old build rejects it. README.md warns that a number after a comma may be missed,
  but here the final text cites other clauses of the Act.

**3. "Inclusive" still hides the words after a range, which then goes wrong with no warning.**
Each of these is clause 7, with `Insert at the start: "New."`, and exits with 0.

| `Clauses 2 to 4 inclusive …` | Becomes `Clauses 3 to 5 inclusive …`, so that |
|-|-|
| `as well as 6 apply.` | the 6 names the wrong clause |
| `(Fees) and 6 apply.` | the 6 names the wrong clause |
| `(Fees) of the Roads Act apply.` | the Act's clauses are renumbered |
| `and clause 6 of the Roads Act apply.` | it has guessed whose range this is |

Each should be rejected, as in the old build. NOTES.md says that an inclusive range "is rejected if
it goes on as in 'and 6' or 'of the Roads Act'". Without "inclusive", the first and the last are
rejected today.

### For the owner to decide
README.md or NOTES.md allows each of these. Each exits with 0 and gives no warning, unless it says
otherwise.

- **An unrelated edit turns off the check on a range.** With `Clauses 2 to 4 do not apply to
  charities.` as clause 7, take `Move clause 3 after clause 6` together with a `Reword` that only
  changes "charities" to "schools". It gives `Clauses 2 to 3`, and the old clause 3 has left the
  range. A replacement that quotes the range just as context turns it off too, and so does one that
  changes an end. A range in a new clause loses that clause in the same way. Should there be a warning?
- **The combined amendment can puzzle a resident.** `Move clause 4 to the start`, and then
  `Insert at the end: "Clauses 1 to 3 apply."`, is printed with `Clauses 4 to 2 apply.` An insertion
  inside a range is printed with a `Reword` that changes no word.
- **A range in the heading can't be changed.** Every insertion inside it is rejected, and staff have
  to edit the published heading to go on.
- **Some numbers are left behind, and then name the wrong clause.** That's the last number in
  `clauses 2 to 4, 6 apply`, though the ticket refuses a range inside a list. It's also the last in
  `clauses 2 to 5, except 3`, `clause 2 up to 4`, `clause 2 to and including 4`,
  `clauses 1 and 3, as well as 2` and `clause 1 of this proposal as well as 2`. Nothing is renumbered
  in `clause(s) 2 to 4`, `section 3` or `clause 2 of Part 1`. Nor is it, under the heading
  `Market Rules`, in `clause 2 of the Draft Market Rules` or `CLAUSE 2 OF THE RULES APPLIES`.
- **Some letters are left behind:** the `(b)` in `(b) above` and in `clause 1(a) but not (b)`.
- **Some of another document's numbers are changed:** `clauses 2 to 4, both inclusive, of the Roads
  Act`, `clauses 2 to 5, except clause 3, of the Roads Act`, the 3 in `clauses 2 to 5 (except clause
  3) of the Roads Act`, `clause 2 in the Roads Act` and `the Lease, clause 2`. Each ticket has left
  more such wordings. Should the command list the references that it renumbered, for staff to check?

## 2027-01-08, at 7564314 (a second look, away from ranges)

**Tried:** clauses and parts that are alike, struck and put back. Over 30,000 random histories that
were partly undone, each compared with the history that stopped short. All gave the right final
text. I read the shortest of those whose table or combined amendment differed, and found bug 1 and
rules that NOTES.md gives. 10,000 series of replacements with labels, punctuation, accents and emoji
had their output saved and read again, which failed only where an emoji or a loose accent had been
written, as in bug 3. I also tried about 80 wordings and mistyped amendments, wrong command lines, a
full disk and large inputs. Shuffling 20,000 clauses, or putting them back shuffled or alike, took
under 2 s, and 2,000 amendments took 5 s. The code hasn't changed since the review above.

### Bugs

**1. A clause that's put back with the clause it cites is taken for another one.** The table is then
wrong, and the combined amendment lists a change that nobody made. The final text is right.
```
1. Stalls open at 8 am.
2. Charities are exempt from clause 3.
3. The fee is £5.
4. Charities are exempt from clause 5.
5. Traders need insurance.
6. Dogs are not allowed.
```
The first amendment strikes clauses 2, 3, 4 and 5. The second puts back 4 and 5:
```
Insert after clause 1: "Charities are exempt from clause 1A."
Insert clause 1A after clause 1: "Traders need insurance."
```
- It did: exit 0, with `In clause 2, replace "clause 3." with "clause 5."`, `Strike clause 3` and
  `Strike clause 4`. The table says that 2 is still 2, and that 4 is struck.
- Right: `Strike clause 2` and `Strike clause 3`, with 2 struck and 4 now 2, by NOTES.md's rules 5
  and 6. It does print that if 5 and then 4 are put back by separate amendments.

A new clause can take a struck one's row too, though it cites a different clause:
```
1. Stalls open at 8 am.
2. The fee is £5.
3. Clause 2 does not apply to charities.
4. Dogs are not allowed.
```
The first amendment strikes clauses 2 and 3, and the third undoes that exactly:
```
# The second
Insert clause 9A at the end: "Traders need insurance."
Insert at the end: "Clause 9A does not apply to charities."
# The third
Insert clause 1A after clause 1: "The fee is £5."
Insert after clause 1: "Clause 1A does not apply to charities."
```
- It did: exit 0. It lists clause 3's own words as an insertion, and moves and changes clause 3. The
  table says that 3 is now 6, and that the new 3 is inserted.
- Right: just the second amendment's two insertions, since clauses 1 to 4 are as they were.

**2. Our reference is left behind if a quantity such as "5 to 10 of the Traders" follows it.**
- Input: `1. One.` and `2. Under clause 1, 5 to 10 of the Traders must attend.`, with
  `Insert at the start: "New."` It's the same for `Under clause 1, 3 or 4 of the Trustees must sign.`
- It did: exit 0, and still says `clause 1`, which is now "New." It also accepts `Strike clause 1`,
  after which the clause cites itself.
- Right: `clause 2`, as it gives for `Under clause 1, 5 of the Traders`, or a rejection, as it gives
  for `traders` with no capital. NOTES.md says that words that may or may not be a reference are
  rejected.

**3. An emoji such as ⚠️ hides the word that touches it.** That's U+26A0 and then U+FE0F. This is
unlikely in a proposal. Each row exits with 0.

| Proposal | Amendment | What it did | Right |
|-|-|-|-|
| `1. ⚠️Dogs need a lead. Dogs must not bark.` | `In clause 1, replace "Dogs" with "Pets"` | Replaces the second | Rejected as ambiguous, as it is with U+26A0 alone |
| `1. One.` and `2. ⚠️Clause 1 applies.` | `Insert at the start: "New."` | Leaves `Clause 1` | `Clause 2`, by rule 2 |
| `1. ⚠️ Dogs need a lead.` | Replace U+26A0 alone with `""` | Leaves U+FE0F, so the saved text and combined amendment are both rejected | Output that can be read again, as README.md says, or a rejection |

### For the owner to decide
README.md or NOTES.md allows each of these, or else the input is far-fetched. Each exits with 0 and
gives no warning, unless it says otherwise.

- **A clause's closing words go with its last part.** Take the lines `1. A trader who:`,
  `(a) sells food; or`, `(b) sells drink,` and `must hold a permit.`, with the last three indented.
  `Strike clause 1(b)` also deletes "must hold a permit". An indented subheading or signature
  likewise moves or is struck with the clause before it, even past a blank line.
- **A stock opening makes unrelated clauses one.** Strike clause 2, `A trader must:`, and add a
  clause at the end with that opening and other parts. It counts as clause 2, even after the real
  one is put back whole and in its place. And if 2 and 3 have that opening and are both struck, and
  3 comes back with all of its parts and one more, it counts as 2, with 3's parts moved into it.
- **More references are left behind.** Nothing changes in `sub-clause 2(b)`, `subclause 2(a)` or
  `Give notice under clause 2 of Sunday openings`. The 3 stays in `clause 2 (or 3)`, and the letters
  in `clause 2(a and b)` and `clause 2, part (b)`.
- **A label can reach the final text,** where it means nothing, as in `See sub-clause 1A` or
  `paragraph 1A`. Should an amendment be rejected if one of its labels is left over?
- **More of another document's numbers are changed:** `the Roads Act (clause 2)`,
  `the Roads Act's clause 2`, `the Lease and clause 2 thereof` and `clause 2 [Fees] of the Lease`.
- **Two slips with quotes swallow the instructions between them.** The lines
  `Reword clause 1: "Uno.”`, `Strike clause 2` and `Reword clause 3: “Tres."` are read as one
  rewording of clause 1, and clause 2 stays.
- **Where a word ends can surprise.** `"5"` isn't ambiguous in `Pitch No.5 costs £5`. Replacing
  `"'s"` with `"s'"` gives `trader s'`, and deleting `annual` from `"annual fee"` gives `" fee"`. In
  Chinese, which has no spaces, a quotation of part of a phrase is rejected as absent.
- **A panic, on far-fetched input.** The heading is `Rules on clause 1(a)`, and a clause cites
  `clause 7 of B`. Once a part is inserted before 1(a), the next amendment exits with 101.
- **One huge clause is slow.** Rewording every tenth of its 50,000 words took 10 s, and over a
  minute when they were all the same word.
