# amend

Combines successive amendments to a numbered proposal into one. It prints that amendment, the final
text, and a table of old and new clause numbers.

Build it with `stet build`, which writes `tmp/main`. Give it the proposal and then the amendments,
oldest first. In [example/](example), the fee is changed twice and the opening time is changed back:

```
$ tmp/main example/proposal.txt example/first.txt example/second.txt
Combined amendment, in the original numbering
=============================================
Move clause 4 to the start
In clause 4, replace "£5" with "£6"
Insert clause 2A after clause 2: "Clause 2 does not apply to charities."
Strike clause 5

Final text
==========
Saturday Market

1. The fee is £6 a day.
2. Stalls open at 8 am.
3. Traders must pay the fee in clause 1 before they set up.
4. Clause 3 does not apply to charities.
5. Dogs are not allowed.

Old and new numbers
===================
Old       New
1         2
2         3
3         5
4         1
5         struck
inserted  4
```

`--only amendment`, `--only text` or `--only numbers` prints one part. The first two can be saved
and given to the command again.

A rejected file is reported with its name and line, no result is printed, and the exit code is 1.
It's 2 for a wrong command line or an unreadable file, and 3 if the output couldn't be written.

## A proposal
A proposal is UTF-8 text: an optional heading, and then clauses that start at the margin with `1.`,
`2.` and so on. Indent a clause's further lines. Line breaks and extra spaces in a clause aren't kept.

A cross-reference is written as `clause 3`, `clause 3(a)` or `clauses 2, 3 and 5`. Other forms, such
as `section 3` and `clause three`, are ordinary words and **aren't renumbered**. Nor is a reference
that names a document, as in `clause 3 of the Roads Act`. A range, as in `clauses 2 to 4`, is rejected.

## An amendment
```
# A comment
Insert after clause 2: "Words of a new clause."
Insert clause 5A at the end: "A label lets this amendment refer to a new clause."
Move clause 4 to the start
Strike clause 5
Reword clause 3: "Dogs are allowed under clause 5A."
In clause 1, replace "8 am" with "7 am"
```
A place is `before clause N`, `after clause N`, the start or the end. To delete words, replace them
with `""`. Inside quotes, write `\"` for a quote and `\\` for a backslash.

Every number and quotation in an amendment, even in its new words, refers to the text as it stood
**before that amendment**. Quoted words have to occur in their clause exactly once, as whole words
and in the same case.

## What's proved, checked and tested
**Checked on every run that prints the combined amendment:** it's first read back and applied to the
original, and has to give exactly the final text and the same table. If it didn't, the command would
stop and print no result.

**Proved:**
- When one amendment's clauses are put in order, each appears exactly once unless it's struck, each
  new one appears once, and those that aren't moved keep their order. Where a moved or new clause
  lands is only tested.
- A clause's replacements are accepted only if each quotation occurs in it exactly once, and the
  search calls a quotation absent or ambiguous only if it is. Splitting text into words, and putting
  the new words in, are only tested.
- Renumbering gives each reference the number that's listed for its clause, changes no other words,
  and fails just when a clause isn't listed. Finding the references, and making that list, are only
  tested.
- The table's new number for each original clause, or "struck", agrees with the record of where each
  final clause came from. Keeping that record, and printing the table, are only tested.

**Only tested:** everything else, including the file formats, that undone changes cancel out, and
that a rejection prints no result. Random series of amendments are compared with a plain model, and
a script runs 10 amendments that each move all of 20,000 clauses.
