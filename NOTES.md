# Notes

## Rules that must always hold
1. Whenever the separate amendments are accepted, the combined amendment is accepted too. Applied to
   the original, it gives exactly the text that they give, applied in order.
2. A cross-reference keeps pointing at the same clause or part, wherever it or its clause goes. So a
   range keeps covering the same clauses.
3. An instruction whose quoted words are absent or ambiguous is rejected, and never guessed at.
4. No clause or part is lost, repeated or put out of order, and no part is put in another clause,
   unless an instruction says so.
5. A change that was later undone doesn't appear in the combined amendment.
6. The table gives each original clause's and part's real number and letter in the final text, or
   says that it was struck.
7. If any instruction is rejected, nothing is printed that could be taken for a result.
8. A range with an end that isn't a clause is rejected, and never guessed at.
9. Words that are read as another document's reference are never renumbered, and never block an
   amendment or crash the command.

## Other rules
- References aren't marked up. "Between clause 1 and clause 3" names just those two.
- Straight and curly apostrophes are different in a quotation.
- A new numbering comes into force at the end of each amendment.
- An amendment that leaves a reference to a struck clause is rejected. A later one can't mend it.
- A proposal with a sub-clause such as 2.1 is rejected. A clause may have parts, but a part may not.
- For now, the heading can't be amended. Its references are renumbered, so a clause that it refers
  to can't be struck.
- A struck clause that's inserted again is the same clause, if it has its original words or those it
  had when it was struck. It then counts as unchanged or moved, in the table too. If two struck
  clauses had the same words, we prefer the one that had them in the original, and then the one
  whose place it's in. They keep their order if one is put back and another stands in.
- A new clause that was inserted before the strike, or that's reworded to match, stands in for the
  struck one only while it has those words and the clause itself hasn't been put back. One that has
  a struck one's words only by citing such a stand-in is a stand-in too.
- A new clause has a struck one's words only if its references name the same clauses and parts,
  whether those are the original's or were added since. Those put back along with it count, even if
  they cite each other.
- If a clause that's put back could be either of two struck ones, a reference to it from another
  that's put back with it decides which. But the preferences for words, place and parts come first.
- If the order can be explained in two ways, we list as few moves as we can of clauses that were
  moved. After a clause goes and comes back, that may be another list than if it had never gone, but
  only if another clause was meanwhile moved, struck or put back. The final text and the table are
  the same.
- Clauses that one amendment sends to the same place land in the order they're written. Those sent
  after clause 2 come ahead of those sent before clause 3.
- A place may be beside a clause that the same amendment strikes, but not beside one that it moves.
- One amendment may move a clause and change its words. It may not move, strike or reword a clause
  twice, strike one that it also moves or changes, replace words in one that it rewords, or replace
  words that overlap.
- A clause can't be left with no words.
- A proposal file needs a clause, but an amendment may strike them all, and a later one insert more.
- An indented "2.The fee" after clause 1 is rejected like "2. The fee", but "2.50" is just a number.
- A label is a number and capital letters. It's used once in its amendment, and means nothing after.
- Hyphenated words, contractions and numbers such as 5.50 and 8:30 are each one word in a quotation.
  But a final "'s" stands apart, so "it" is found in "it's".
- The number before a letter in brackets may be any word with a digit, so "a" isn't found in "3A(a)"
  or "s.3(a)". But "i" is found in "2(b)(i)", since its brackets touch no number.
- A replacement never lets two words touch, and leaves no space after `( [ “ ‘` or before closing
  punctuation where it joins the old words. That's any of `. , ; : ! ? ) ] ” ’` with no word right
  after it. A space that's written before such a mark is kept.
- Words that may or may not be a reference are rejected, as in "clause 2 or 5 pounds" and "clause 4
  of the lease". In "clause 2, 30 stalls", only the 2 is a reference.
- A list with no "and" or "or", as in "clauses 2, 3", has to end its sentence. "Clause 2, 3." is
  rejected, and so are "clause 2 above and 4 below" and "under this clause 3 stalls open".
- It's unclear whose clause is meant in "clause 2 and clause 3 of the Roads Act", "of that
  proposal", "of Proposal 17" and any title that ends in "Proposal" or "Draft", so those are
  rejected too. "Clause no. 3" is never a reference, so it can always name another document's
  clause.
- The title that's looked for in the heading ends at the first word without a capital, and leaves
  out a possessive before it. So it's "Rules" in both "the Rules of Order" and "the Council's
  Rules". Words stand together in the heading if only white space is between them.
- Before a reference, "ACT" and "SCHEDULE" count too, and the number and the comma may come in
  either order. Only the very words "of this proposal" then make it ours, and not "of this
  Schedule".
- "As well as" and "up to clause" count as straight after a reference even past its "(a)", "(Fees)",
  "above" or "below".
- A reference that only followed its clause isn't listed as a change.
- The combined amendment moves only clauses that somebody moved or put back, even if moving others
  would be shorter.
- A clause that goes back to its original place no longer counts as moved, so the others' moves are
  listed as if it had never gone. If neighbors change places and then come back into order, by
  whichever moves, none of them counts as moved.
- If the original's clauses come back to an earlier order, the moves that were listed then are
  listed again, and those in between are forgotten. Making one of them again counts as a new move.
- It rewords a clause whole if fewer than half of its words remain, or if replacing can't give its
  exact spacing. Otherwise it quotes the changed words.
- If the text comes back to the original, every clause counts as unchanged, and the combined
  amendment is the comment "# No changes."
- A file is rejected if it has a control character other than white space, a mark that changes the
  text's direction, or an invisible character after ASCII or a space. But soft hyphens, zero-width
  spaces, word joiners and byte-order marks are just dropped. Accents are read in one form, NFC.
- A bare CR, a page break and each of Unicode's other line breaks ends a line, just as LF does.

### Parts
- The rules above on places, clashing instructions, undone changes and clauses put back hold for
  parts too. A part never counts as a struck clause, or the reverse.
- A part's letter is one of a to z. A line that starts "(A)" or "(ii)" is just more words, but one
  that starts "(i)" is a part, and is rejected unless it follows (h).
- A line that starts with a part's letter begins a part, however far it's indented. In an indent,
  any white space but a tab is one column.
- A place may be beside a part whose clause is moved, but not beside one whose clause is struck.
- Striking a clause and also one of its parts strikes that part twice, so it's rejected. So is
  changing a part's words, unless the amendment moves it out.
- `In clause 2, replace` counts as a change to just the opening or the part where its words are
  found.
- Whether a clause has parts, for `Reword clause 2`, goes by the text before the amendment. The
  limit of 26 goes by the text after it.
- A new clause has no letters until its amendment ends, so "clause 2A(a)" is rejected. Give the part
  a label. If 2A is a part's label, the "(i)" in "clause 2A(i)" is just words.
- A reference to a part that isn't in the original can't run into the next word, as in "clause
  2(b)-based" or "clauses 2(b),3 and 4". The combined amendment couldn't write that with a label.
- A struck clause is put back if its opening is. With other parts, it counts as that clause with its
  parts changed.
- A struck part may be put back in any clause. Of two that had the same words, we prefer the one
  that had them in the original, then the one whose clause it's in, and then the one whose place
  it's in. Of two struck clauses with the same opening, we prefer one whose parts came back with it.
- The combined amendment rewords an opening whole if all of it also occurs in one of the parts.
- A bare letter continues a reference to a part after a space, a comma, a semicolon, "and", "or", a
  range's word or dash, "as well as" or "up to", even past a "(i)", "(Fees)", "above" or "below".
- A bare letter is refused only after a reference to a part, so "(a) pay under clause 2, or (b)
  leave" is accepted.
- "Schedule 1, paragraph (b)" is rejected, like "Schedule 1, clause 2". "Paragraph (b) of Schedule
  1" is left alone.
- "Paragraphs (a) and (b)" is rejected like "paragraph (b)". Either is another document's only if a
  title or "clause no." follows, as in "paragraph (b) of section 3 of the Roads Act". The "(s)" in
  "the provision(s) of clause 2" isn't a letter.

### Ranges
- An amendment that changes which clauses a range covers is rejected, unless it also writes the
  range again. That includes an insertion or a strike inside it.
- A range in new words covers whatever is between its ends after the amendment. The combined
  amendment writes it in the original numbering, so after a move it may even say "clauses 4 to 2".
- A range's ends have to stay its ends. The clauses between them may change places, and all of its
  clauses may move together.
- A replacement that gives a range another end makes a new range. One that leaves both ends as they
  were writes it again only if one quotation takes in both.
- A range in the heading can't be written again, so what it covers can't change.
- If a range ends up with its original ends and other clauses between them, the combined amendment
  rewords its opening or part whole, even with the same words.
- In deciding whether a struck clause or part is put back, ranges are compared by their ends.
- Nothing but "to" may stand between a range's numbers, and no bracket may touch the second. So
  "clauses 2 (Fees) to 4" and "clauses 2 to 4(1)" are rejected.
- A range that leads to a title by only commas and numbers is rejected even past a "(Fees)" or
  "above", even if the title is our own, and even with no number, as in "clauses 2 to 4, of the Roads
  Act". A semicolon isn't a comma here.
- A comma after "inclusive" may be that word's or the sentence's, so the range has to be ours both
  with it and without it. "(Inclusive)" is read like any other words in brackets.
- "Clauses 2 to 4 inclusive, 30 stalls" is rejected, though it's accepted with "both inclusive".

### Limits
- Any title in the heading's first paragraph may be ours. So if "Made under clause 2 of the Roads
  Act" is in that paragraph, it's rejected, and so is each other reference to that Act. A blank line
  that makes it a second paragraph mends it.
- Near misses get no warning. Under the heading "Market Rules", "clause 2 of the Draft Market Rules"
  and "CLAUSE 2 OF THE RULES APPLIES" are another document's. The last number isn't followed in
  "clauses 1 and 3, as well as 2", "clause 1 of this proposal as well as 2", "clause 1, 2(b)
  apply" or "clauses 2 to 4, 6 apply".
- Nor is it followed in "clauses 2 to 5, except 3", "clause 2 up to 4", "clause 2 to and including
  4" or "clause 2 (or 3)". Nothing is renumbered in "clause(s) 2 to 4", "sub-clause 2(b)", "section
  3", "clause 2 of Part 1", "notice under clause 2 of Sunday openings" or "under clause 1, 5 to 10
  of the Traders", so those clauses can be struck too.
- Letters aren't followed in "(b) above", "clause 1(a) but not (b)", "clause 2(a and b)" or "clause
  2, part (b)". A label that's in no reference, as in "paragraph 1A", reaches the final text.
- Another document's numbers are taken for ours in "clause 2 in the Roads Act", "the Lease, clause
  2", "the Roads Act (clause 2)", "the Roads Act's clause 2", "the Lease and clause 2 thereof",
  "clause 2 [Fees] of the Lease", "clauses 2 to 4; 6 of the Lease" and "clauses 2 to 5, except
  clause 3, of the Roads Act". If that exception is in brackets, just its 3 is.
- A replacement that quotes a range only as context, or changes an end, also lets it gain or lose
  clauses with no warning. So does a range in a new clause.
- An indented subheading or signature is read as more of an opening that it follows.
- A stock opening such as "A trader must:" can make an unrelated new clause count as a struck one,
  even after the real one is put back. One that's put back with an extra part may count as another
  that had its opening.
- Among struck clauses that are alike, in their original words or their last, a choice isn't gone
  back on. So one of them, or one that cites them, may count as new, though another choice would
  have put it back. Say that clauses 1 and 2 are both "Fee.", clause 1 is reworded to "Dog.", and
  both are struck and then put back. "Dog." is listed as new, and clause 2 as struck.
- Thousands of clauses that are alike and cite each other in circles are slow to put back.
- Two slips with quotes, as in `"Uno.”` and a later `“Tres."`, swallow the instructions between
  them.
- Where a word ends can surprise. "5" isn't found in "No.5", and nor is part of a Chinese phrase.
  Replacing a final "'s", or deleting a word beside a straight quote, can leave a stray space.
- An emoji with a variation selector hides the word that touches it, from quotations and as a
  reference. Deleting just the emoji gives a text that's rejected if it's read again.
- Changing every tenth word of a clause of 50,000 takes from 10 seconds to over a minute.
