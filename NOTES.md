# Notes

## Rules that must always hold
1. Whenever the separate amendments are accepted, the combined amendment is accepted too. Applied to
   the original, it gives exactly the text that they give, applied in order.
2. A cross-reference keeps pointing at the same clause or part, wherever it or its clause goes. So a
   range keeps covering the same clauses.
3. An instruction whose quoted words are absent or ambiguous is rejected, and never guessed at.
4. No clause or part is lost, repeated or put out of order, and no part is put in another clause,
   unless an instruction says so.
5. A change that was later undone doesn't appear in the combined amendment.
6. The table gives each original clause's and part's real number and letter in the final text, or
   says that it was struck.
7. If any instruction is rejected, nothing is printed that could be taken for a result.
8. A range with an end that isn't a clause is rejected, and never guessed at.
9. Words that are read as another document's reference are never renumbered, and never block an
   amendment or crash the command.

## Other rules
These are the ones that neither SPEC.md nor README.md gives. Those on places, clashing instructions,
undone moves and putting back hold for parts as well as clauses.

### Files
- A file is rejected if it has a control character other than white space, a mark that changes the
  text's direction, or an invisible character after ASCII or a space. But soft hyphens, zero-width
  spaces, word joiners and byte-order marks are just dropped. Accents are read in one form, NFC.
- A bare CR, a page break and each of Unicode's other line breaks ends a line, just as LF does.
- A proposal with a sub-clause such as 2.1 is rejected, and a part can't have parts.
- An indented "2.The fee" after clause 1 is rejected like "2. The fee", but "2.50" is just a number.
- A line that starts with a letter from (a) to (z) begins a part, however far it's indented. So one
  that starts "(i)" is rejected unless it follows (h), while "(A)" and "(ii)" are just more words.
- In an indent, any white space but a tab is one column.

### Places and labels
- Clauses that one amendment sends to the same place land in the order they're written. Those sent
  after clause 2 come ahead of those sent before clause 3.
- A place may be beside a clause that the same amendment strikes, but not beside one that it moves.
  It may be beside a part whose clause is moved, but not beside one whose clause is struck.
- A label is a number and capital letters. It's used once in its amendment, and means nothing after.
- A new clause has no letters until its amendment ends, so "clause 2A(a)" is rejected. Give the part
  a label. If 2A is a part's label, the "(i)" in "clause 2A(i)" is just words.

### Clashing instructions, and what an amendment may leave
- One amendment may move a clause and change its words. It may not move, strike or reword a clause
  twice, strike one that it also moves or changes, replace words in one that it rewords, or replace
  words that overlap.
- Striking a clause strikes its parts, so the amendment may not also strike one of them, nor change
  the words of one that it doesn't move out.
- `In clause 2, replace` counts as a change to just the opening or the part where its words are
  found.
- Whether a clause has parts, for `Reword clause 2`, goes by the text before the amendment. The
  limit of 26 goes by the text after it.
- An amendment can't leave a clause with no words. Nor can it leave a reference to a struck clause,
  even if a later one would mend it.

### Quotations
- Hyphenated words, contractions and numbers such as 5.50 and 8:30 are each one word. But a final
  "'s" stands apart, so "it" is found in "it's".
- The number before a letter in brackets may be any word with a digit, so "a" isn't found in "3A(a)"
  or "s.3(a)". But "i" is found in "2(b)(i)", since its brackets touch no number.
- A replacement never lets two words touch, and leaves no space after `( [ “ ‘` or before closing
  punctuation where it joins the old words. That's any of `. , ; : ! ? ) ] ” ’` with no word right
  after it. A space that's written before such a mark is kept.

### Lists and quantities
- Words that may or may not be a reference are rejected, as in "clause 2 or 5 pounds", "clause 2
  above and 4 below" and "under this clause 3 stalls open". In "clause 2, 30 stalls", only the 2 is
  a reference.
- A list with no "and" or "or", as in "clauses 2, 3", has to end its sentence. "Clause 2, 3." is
  rejected.
- "As well as" and "up to clause" count as straight after a reference even past its "(a)", "(Fees)",
  "above" or "below".

### Whose reference it is
- It's unclear whose clause is meant in "clause 4 of the lease", "clause 2 and clause 3 of the Roads
  Act", "of that proposal", "of Proposal 17" and any title that ends in "Proposal" or "Draft", so
  those are rejected.
- The title that's looked for in the heading ends at the first word without a capital, and leaves
  out a possessive before it. So it's "Rules" in both "the Rules of Order" and "the Council's
  Rules". Words stand together in the heading if only white space is between them.
- Before a reference, "ACT" and "SCHEDULE" count too, and the number and the comma may come in
  either order. Only the very words "of this proposal" then make it ours, and not "of this
  Schedule".

### Letters in references
- A bare letter is refused only if it continues a reference to a part, so "(a) pay under clause 2,
  or (b) leave" is accepted. It continues one after a space, a comma, a semicolon, "and", "or", a
  range's word or dash, "as well as" or "up to", even past a "(i)", "(Fees)", "above" or "below".
- "Paragraphs (a) and (b)" and "Schedule 1, paragraph (b)" are rejected like "paragraph (b)". Such a
  letter is another document's only if a title or "clause no." follows, as in "paragraph (b) of
  Schedule 1" and "paragraph (b) of section 3 of the Roads Act". The "(s)" in "the provision(s) of
  clause 2" isn't a letter.
- A reference to a part that isn't in the original can't run into the next word, as in "clause
  2(b)-based" or "clauses 2(b),3 and 4". The combined amendment couldn't write that with a label.

### Ranges
- The clauses between a range's ends may change places, and all of its clauses may move together.
- A replacement that gives a range another end makes a new range. One that leaves both ends as they
  were writes it again only if one quotation takes in both.
- Nothing but "to" may stand between a range's numbers, and no bracket may touch the second. So
  "clauses 2 (Fees) to 4" and "clauses 2 to 4(1)" are rejected.
- A range that leads to a title by only commas and numbers is rejected even past a "(Fees)" or
  "above", even if the title is our own, and even with no number, as in "clauses 2 to 4, of the
  Roads Act". A semicolon isn't a comma here.
- A comma after "inclusive" may be that word's or the sentence's, so the range has to be ours both
  with it and without it. "(Inclusive)" is read like any other words in brackets.
- "Clauses 2 to 4 inclusive, 30 stalls" is rejected, though it's accepted with "both inclusive".

### Putting back
- A struck clause that's inserted again is the same clause, if it has its original words or those it
  had when it was struck. It then counts as unchanged or moved, in the table too.
- Only the opening has to match. With other parts, it counts as that clause with its parts changed.
  A part may be put back in any clause, but a part never counts as a struck clause, or the reverse.
- It has those words only if its references name the same clauses and parts, whether those are the
  original's or were added since. Those put back along with it count, even if they cite each other.
  A range is compared by its ends.
- If it could be either of two struck ones, we prefer, in this order:
  1. a clause whose parts came back with it
  2. the one that had those words in the original
  3. a part whose clause it's in
  4. the one whose place it's in
  5. the one that's cited by another that's put back with it.
- A new clause that was inserted before the strike, or that's reworded to match, stands in for the
  struck one only while it has those words and the clause itself hasn't been put back. One that has
  a struck one's words only by citing such a stand-in is a stand-in too. Two that are alike keep
  their order if one is put back and the other stands in.

### Which moves are listed
- The combined amendment moves only clauses that somebody moved or put back, even if moving others
  would be shorter. If the order can be explained in two ways, it lists as few of those as it can.
- A clause that goes back to its original place no longer counts as moved, so the others' moves are
  listed as if it had never gone. The list may differ only if another clause was meanwhile moved,
  struck or put back, and even then the final text and the table are the same.
- If neighbors change places and then come back into order, by whichever moves, none of them counts
  as moved.
- If the original's clauses come back to an earlier order, the moves that were listed then are
  listed again, and those in between are forgotten. Making one of them again counts as a new move.

### Which changes of words are listed
- A reference that only followed its clause isn't listed as a change.
- The combined amendment quotes the changed words of an opening or a part. But it rewords it whole
  if fewer than half of its words remain, if replacing can't give its exact spacing, or if all of an
  opening also occurs in one of its parts. It also does so, even with the same words, if a range in
  it ends up with its original ends and other clauses between them.
- If the text comes back to the original, every clause counts as unchanged, and the combined
  amendment is the comment "# No changes."

## Limits

### The heading and the files
- The heading can't be amended. Its references are renumbered, so a clause that it refers to can't
  be struck. A range in it can't be written again, so what it covers can't change unless staff edit
  the proposal's file.
- Any title in the heading's first paragraph may be ours. So if "Made under clause 2 of the Roads
  Act" is in that paragraph, it's rejected, and so is each other reference to that Act. A blank line
  that makes it a second paragraph mends it.
- An indented subheading or signature is read as more of an opening that it follows, or of a part if
  it's indented further than that, even past a blank line. So it moves or is struck with those
  words.
- Two slips with quotes, as in `"Uno.”` and a later `“Tres."`, swallow the instructions between
  them.

### References that are misread
None of these gets a warning, and the command doesn't list the references that it renumbered.
- The last number isn't followed in "clauses 1 and 3, as well as 2", "clause 1 of this proposal as
  well as 2", "clause 1, 2(b) apply", "clauses 2 to 4, 6 apply", "clauses 2 to 5, except 3", "clause
  2 up to 4", "clause 2 to and including 4" or "clause 2 (or 3)".
- Nothing is renumbered in "clause(s) 2 to 4", "sub-clause 2(b)", "subclause 2(a)", "section 3",
  "clause 2 of Part 1", "notice under clause 2 of Sunday openings", "under clause 1, 5 to 10 of the
  Traders" or "under clause 1, 3 or 4 of the Trustees", so those clauses can be struck too. Under
  the heading "Market Rules", the same goes for "clause 2 of the Draft Market Rules" and "CLAUSE 2
  OF THE RULES APPLIES".
- Letters aren't followed in "(b) above", "clause 1(a) but not (b)", "clause 2(a and b)" or "clause
  2, part (b)".
- A label that's in no reference, as in "paragraph 1A" or "sub-clause 1A", reaches the final text.
- Another document's numbers are taken for ours in "clause 2 in the Roads Act", "the Lease, clause
  2", "the Roads Act (clause 2)", "the Roads Act's clause 2", "the Lease and clause 2 thereof",
  "clause 2 [Fees] of the Lease", "clauses 2 to 4; 6 of the Lease" and "clauses 2 to 5, except
  clause 3, of the Roads Act". If that exception is in brackets, just its 3 is.

### Ranges
- A range can gain or lose clauses with no warning if its amendment also rewords it for another
  reason, quotes it only as context, or changes an end. So can a range in a new clause.
- The combined amendment can puzzle a resident. It writes a new range in the original numbering, so
  after a move it may say "clauses 4 to 2". And it shows an insertion inside a range along with a
  rewording that changes no word.

### Putting back
- A stock opening such as "A trader must:" can make an unrelated new clause count as a struck one,
  even after the real one is put back. One that's put back with an extra part may count as another
  that had its opening.
- Among struck clauses that are alike, in their original words or their last, a choice isn't gone
  back on. So one of them, or one that cites them, may count as new, though another choice would
  have put it back. Say that clauses 1 and 2 are both "Fee.", clause 1 is reworded to "Dog.", and
  both are struck and then put back. "Dog." is listed as new, and clause 2 as struck.

### Words
- Where a word ends can surprise. "5" isn't found in "No.5", and nor is part of a Chinese phrase.
  Replacing a final "'s", or deleting a word beside a straight quote, can leave a stray space.
- An emoji with a variation selector hides the word that touches it, from quotations and as a
  reference. Deleting just the emoji gives a text that's rejected if it's read again.

### Speed
- Thousands of clauses that are alike and cite each other in circles are slow to put back.
- Changing every tenth word of a clause of 50,000 takes from 10 seconds to over a minute.
