# amend

A consultation office may revise a numbered proposal several times, and residents then need one
clear account of what changed. `amend` is a command that combines those successive amendments into
one. It follows each clause and cross-reference as the numbers change, and it leaves out changes
that were later undone. It prints the combined amendment, the final text, and a table of old and new
clause numbers.

## Running it
Build the command with `stet build`, which writes `tmp/main`. The folder [example/](example) has a
proposal and two amendments. Between them, the fee is changed twice and the opening time is changed
back.
```
$ cat example/proposal.txt
Saturday Market

1. Stalls open at 8 am.
2. Traders must pay the fee in clause 4
   before they set up.
3. Dogs are not allowed.
4. The fee is £5 a day.
5. Music is not allowed.
```
```
$ cat example/first.txt
# First reading
In clause 1, replace "8 am" with "7 am"
Move clause 4 to the start
In clause 4, replace "£5" with "£8"
Strike clause 5
```
```
$ cat example/second.txt
# Second reading. The fee is now clause 1.
In clause 1, replace "£8" with "£6"
In clause 2, replace "7 am" with "8 am"
Insert after clause 3: "Clause 3 does not apply to charities."
```
Give the command the proposal and then the amendments, oldest first:
```
$ tmp/main example/proposal.txt example/first.txt example/second.txt
Combined amendment, in the original numbering
=============================================
Move clause 4 to the start
In clause 4, replace "£5" with "£6"
Insert clause 2A after clause 2: "Clause 2 does not apply to charities."
Strike clause 5

Final text
==========
Saturday Market

1. The fee is £6 a day.
2. Stalls open at 8 am.
3. Traders must pay the fee in clause 1 before they set up.
4. Clause 3 does not apply to charities.
5. Dogs are not allowed.

Old and new numbers
===================
Old       New
1         2
2         3
3         5
4         1
5         struck
inserted  4
```

To print just one of those sections, add `--only amendment`, `--only text` or `--only numbers`. The
first two can be saved and given to the command again, except for a final text with no clauses.

If a file is rejected, the command reports its name and line, prints no result, and exits with 1. It
exits with 2 for a wrong command line or an unreadable file, and with 3 if the output couldn't be
written.

## Writing a proposal
A proposal is UTF-8 text: an optional heading, and then clauses that start at the margin with `1.`,
`2.` and so on. Indent a clause's further lines. Line breaks and extra spaces in a clause aren't
kept. An indented line that starts with the next clause's number and a point is rejected.

An indented line that starts with one small letter in brackets begins a **part**. The words before
(a) are the clause's **opening**.
```
2. A trader must:
   (a) hold a permit; and
   (b) clear the pitch
       by 7 pm.
```
A part's further lines must be indented further than its opening bracket, even past a blank line.
A tab reaches the next multiple of eight columns. So **closing words** after a clause's parts are
rejected. Move them into the opening.

Letters run from (a) to at most (z), and one out of turn is rejected. So is an empty opening or
part. A letter in the middle of a line makes no part. The final text gives each part its own line,
and doesn't adjust punctuation when parts move. The table has a row for each part.

A file with no clauses, such as one that's numbered `1)`, `2)`, is rejected at line 1. An amendment
may still strike every clause, and a later one insert more.

A cross-reference is written as `clause 3`, `clause 3(a)` or `clauses 2, 3(a) and 5`. It follows a
part in both number and letter, and is rejected if there's no such part. Other forms, such
as `section 3` and `clause three`, are ordinary words and **aren't renumbered**. Nor is a reference
that's followed by a document's title, as in `clause 3 of the Roads Act`. So name another document
after the number and not before it, and call this one `this proposal`.

A **range** is written as `clauses 2 to 4`, and refers to those three clauses. Its two ends are
renumbered, and the words around it are read as for any reference. It's rejected if an end doesn't
exist, or if its first number isn't lower than its second. Another document's list may have ranges
anywhere, so `clauses 2 to 4 and 6 of the Roads Act` is ordinary words.

A reference that might mean two things is rejected, and the message says what to write instead.
[Wordings that are rejected](#wordings-that-are-rejected) lists them.

## Writing an amendment
An amendment is a text file of instructions. Each can insert, move, strike or reword a clause, or
replace some of its words:
```
# A comment
Insert after clause 2: "Words of a new clause."
Insert clause 5A at the end: "A label lets this amendment refer to a new clause."
Move clause 4 to the start
Strike clause 5
Reword clause 3: "Dogs are allowed under clause 5A."
In clause 1, replace "8 am" with "7 am"
```
A place is `before clause N`, `after clause N`, the start or the end. To delete words, replace them
with `""`. Inside quotes, write `\"` for a quote and `\\` for a backslash. Curly quotes may be
used instead, and they nest.

Every number, letter and quotation in an amendment, even in its new words, refers to the text as it
stood **before that amendment**. Quoted words have to occur in their clause exactly once, as whole
words and in the same case. Straight and curly apostrophes are different, so `can't` doesn't find
`can’t`. One small letter in brackets that touch a number, as in `clause 1(a)` or `section 3(a)`, is
found only by a quotation that takes in both brackets. So `(a)` finds it, and `a` doesn't.

### Parts
An instruction may name a part wherever it names a clause:
```
Insert clause 2A after clause 2(a): "a new part, which this amendment may cite as clause 2A;"
Move clause 2(c) to the end of clause 5A
Strike clause 3(b)
Reword clause 2(b): "pay the clerk;"
Reword the opening of clause 2: "Every trader must:"
```
- A part's place is beside a part, or `the start of clause N` or `the end of clause N`. Those two
  may name a new clause by its label. A part can't go to a clause's place, or the reverse.
- A moved clause takes along its parts, and any that are sent into it. Striking a clause strikes
  each part that the amendment doesn't move out, and no part may be sent into it.
- `In clause 2, replace` searches the opening and each part separately, and needs one match in all.
  Plain `Reword clause 2` is rejected if it has parts.

The combined amendment names the part that changed, in the original lettering. It leaves out a part
that was only relettered, or that only moved or was struck with its clause.

### Ranges
**A range keeps its clauses.** An amendment is rejected if it moves a clause into or out of a range,
inserts or strikes one inside it, or moves an end past another of its clauses. To do any of those,
have the same amendment write the range again, by a rewording or a replacement:
```
Insert after clause 2: "Traders need insurance."
In clause 6, replace "Clauses 2 to 4" with "Clauses 2 to 4"
```
That gives `Clauses 2 to 5`, since a range in new words covers whatever is between its ends
**after** the amendment. Either end may be a new clause's label, and the first has to come before
the second by then. The combined amendment leaves out a range that was only renumbered.

**Careful: any rewording writes its ranges again,** even one that's only meant to change another
word. So does a replacement whose quotation takes in both of a range's ends. If the same amendment
moves, inserts or strikes a clause between those ends, the range gains or loses it with no warning.

## Wordings that are rejected
These are rejected wherever they appear: in the heading, in a clause, in new words and in the words
that a replacement leaves.
- **Another form of range:** `clauses 2-4`, `clauses 2 through 4`, `clause 2 to 4`,
  `clause 2 to clause 4`, one with a part as an end, and one inside a list, as in
  `clauses 1 and 3 to 5`. Write `clauses 2 to 4` or `clause 1 and clauses 3 to 5`, or list them.
- **A range, then only commas and numbers, and then a title,** as in
  `clauses 2 to 4, 6, 8 of the Roads Act` and `clauses 2 to 4, 5 of the Traders`. Write
  `of this proposal` after our range, or `and` before the last number of another document's list.
- **A range with `inclusive` or `both inclusive`,** with or without commas, wherever it would be
  rejected or be another document's without them. That includes `clauses 2 to 4 inclusive as well as
  6` and `clauses 2 to 4, both inclusive, of the Roads Act`. Write `(inclusive)`, or leave it out.
- **The proposal's own title,** as in `clause 2 of the Rules` under the heading `Market Rules`.
  That's any title whose capitalized words also stand together in the heading's first paragraph, as
  whole words and in any case. Write `of this proposal`, which always means ours. For another
  document's clause write `clause no. 2`, which is never a reference.
- **Another document named first,** as in `the Roads Act 1980, clause 2`. That's a reference
  straight after `Act` or `Schedule`, with their capital, and with at most a number and a comma
  between. Write `of this proposal` or the other document's title after it.
- **A list or a range that goes on,** as in `clauses 1 and 3 as well as 2`. That's a reference
  followed straight away by `as well as` and a number, or by `up to clause` and a number. Write a
  list, as in `clauses 1, 2 and 3`.
- **A letter apart from its number,** as in `clause 2 (b)`, `paragraph (b)`, `(b) of clause 2`,
  `clause 2(a) or (b)` and `clause 2(a) to (c)`. Write `clause 2(b)` or `clauses 2(a) and 2(b)`.
  These are left alone if another document's title follows.

**These rules go no further.** Other wordings, such as `clause 2 in the Roads Act`, are taken as
ours, and are renumbered with no warning. `Between clause 1 and clause 3` names just those two.
Other letters are ordinary words, and **aren't relettered** or warned of. That includes `item (b)`,
`(b) above`, `clause 2(B)`, the `(b)` in `clause 2(a) but not (b)`, and the `(i)` in
`clause 2(b)(i)`. The 6 in `clauses 2 to 4, 6 apply` is taken for a quantity, as the 30 is in
`under clauses 2 to 4, 30 stalls open`.

## What's proved, checked and tested
A rule that's *proved* holds for every input. One that's *checked* is verified as the command runs,
and the command stops with no result if it fails. One that's *tested* has only been tried on
examples and on random inputs.

### Checked as it runs
Before the combined amendment is printed, it's read back and applied to the original. It has to give
exactly the final text and the same table.

Whenever a new clause or part counts as a struck one, it has to have the words that were recorded
for that one, apart from its references, and no other may already stand for it. For a clause, only
the opening has to match. That its references name the same clauses is only tested.

### Proved
These rules are proved from the instructions as they were parsed. It isn't proved that the command
never crashes, and they say nothing about a run that does.
- **Order.** After an amendment, each clause and part appears exactly once unless it's struck, by
  name or with its clause. Each new one appears once, and there are no others. A part stays in its
  own clause unless it's moved. What's moved or new lands where it was sent, and the rest keep their
  order. This step rejects an amendment just when it:
  - names a missing clause or part, or sends a part to a label that no new clause has
  - puts something beside what it moves, or a part into a clause that it strikes
  - moves a part to a clause's place, or the reverse
  - moves or strikes something twice, or strikes both a clause and one of its parts
  - leaves a clause with more than 26 parts.
- **Quotations.** An amendment is accepted only if each quotation occurs exactly once in the clause
  or part that it names, as that stood. The step that replaces words rejects them just when a
  quotation doesn't occur once, or two overlap. The new words take the quoted ones' place, and apart
  from spaces nothing else changes. A quotation that has a cited letter without both brackets
  doesn't count as occurring. Which letters are cited, where a word ends, the spacing at the joins,
  and the last step that tidies white space are only tested.
- **References.** After an amendment, each reference that was found has the new number and letter of
  the very clause or part that it named, in the heading, in old words and in new ones. Nothing else
  changes in the heading, or in an opening or a part whose words aren't amended. That parts are
  lettered (a), (b) and so on is only tested.
- **Ranges.** A range that's found both before and after an amendment covers the same clauses,
  unless the amendment wrote it again or gave it another end. Afterward, each range that's found in
  a clause has the lower number first. The check on ranges rejects an amendment only for breaking
  one of those two rules. Deciding which ranges were written again is only tested. So are refusing a
  part as an end, and the checks on a proposal file's ranges.
- **The table.** Each original clause and part is followed through every amendment until it's
  struck, and again once it's put back. Its row gives the place that it was followed to. No two get
  the same new number, and a part never becomes a clause. If the text comes back to the original,
  each has its old number again. Whether a new one counts as a struck one, and so takes over its
  row, is only tested. So is printing the table.
- **Undone moves.** That these cancel is only tested, apart from one step: when an earlier order
  comes again, the record of moves goes back to just what it was then. Giving that record each
  order, and choosing from it which moves to list, aren't proved.
- **Rejections.** Nothing but the help is printed to standard output until every file has been read
  and parsed, and every amendment applied. A proposal file is accepted only if it has a clause.
  Where each clause and part starts is only tested.

### Only tested
**Finding references and ranges is only tested,** and so is finding the same ones again after
renumbering. The proofs still hold if one of ours is missed, or if another document's is taken for
ours. NOTES.md has wordings where that happens.

Everything else is only tested too. That includes the file formats, the exit codes, the other
reasons to reject an amendment, that a valid one passes every step, that the files are taken in the
order given, and that the printed final text is the one that was worked out.
- Random series of amendments are compared with a plain model, which has a heading, punctuation,
  lists of references and several changes to one clause. A second model has parts, and a third
  has ranges.
- That undone changes cancel is tested by undoing everything at once, and by running a history with
  and without one change that's undone among others that last. The second leaves out the cases where
  it's unclear what was undone, for which NOTES.md has the rules. For parts, the second tries one
  move or strike after one move that lasts.
- Random clauses and parts that cite each other are struck and put back. That must never count as a
  change of words, and must leave no trace unless two are alike even in what they cite.
- Lists, quantities and documents' names are put together in many ways, and each has to be read as
  it was meant or else rejected. NOTES.md has wordings that are still misread.
- The kinds of rejected wording above are all tried in each place where references are read, along
  with wordings close to them that have to be accepted. Clauses are indented and numbered in many
  ways, and each has to be kept, or else the file rejected.
- A script runs 10 amendments that each move all of 20,000 clauses, 10 that move 26,000 parts, and
  10 on 20,000 ranges that each cover 20,000 clauses. It also puts back 20,000 that each cite the
  next.

## Working on the code
`stet test --scripts` runs the tests, and `stet prove` proves the claims. [NOTES.md](NOTES.md) has
the finer rules and the known limits. The code in [src/](src) works in this order:

| Job | Where it starts | What it uses |
|-|-|-|
| Read the files | main.stet | source, proposal, amendment |
| Find the references in some words | references.stet | references/, words |
| Apply one amendment | revision.stet | order, aiming, editing, replacing, renaming, coverage |
| Follow the original through them all | history.stet | moves |
| Recognize what's put back | putting_back.stet | putting_back/ |
| Print the result | report.stet | combine, differences |
