// Reads the numbers after "clause" or "clauses", without asking whose they are or whether they're
// clearly written.
import ./stepping { closing_bracket, is_name, number_after, skip_space, word_at }

// The word "clause" or "clauses" at `head`, and the `run` of numbers after it. `names` has those
// that name clauses, and `end` is the position of the words that say whose they are.
pub data Citation { head: Size, run: Run, names: List<Int>, end: Int }

pub fn citation_at(tokens: [Str], head: Size) -> Citation? {
  run = try run_at(tokens, head)

  // The numbers after the list's end are quantities, as in "under clause 2, 30 stalls may open".
  var names = run.names
  if run.links.find_last_where(link => link != :comma) is some(last) {
    names.truncate(last + 2)
  } else if not is_plural(tokens[head]) {
    names.truncate(1)
  }

  Citation { head, end: skip_asides(tokens, names[names.size - 1] + 1), names, run }
}

pub fn Citation.has_range(self) -> Bool { @run.links.has(:range) }

pub fn is_plural(word: Str) -> Bool { word.equals_no_case_ascii("clauses") }

// Returns the positions of the two numbers, if the words at `head` are as in "clauses 2 to 4".
pub fn range_ends(tokens: [Str], head: Int) -> (Int, Int)? {
  first = try number_after(tokens, head, ["clauses"])
  (first, try number_after(tokens, skip_space(tokens, first + 1), ["to"]))
}

// The positions of some numbers, the links between them, and the position of what follows the last.
pub data Run { names: List<Int>, links: List<Link>, end: Int }

// Reads the numbers after the word "clause" or "clauses", if that's what is at `head`.
pub fn run_at(tokens: [Str], head: Int) -> Run? {
  word = try tokens.get(head)
  if not word.equals_no_case_ascii("clause") and not word.equals_no_case_ascii("clauses") {
    return none
  }

  first = skip_space(tokens, head + 1)
  if not is_name(tokens, first) { return none }

  var run = Run { names: [first], links: [], end: skip_asides(tokens, first + 1) }
  while link_at(tokens, run.end) is some((link, next)) and is_name(tokens, next) {
    run.names.push(next)
    run.links.push(link)
    run.end = skip_asides(tokens, next + 1)
  }

  run
}

// What stands between two numbers of a list.
pub type Link = comma | conjunction | range

// Reads a link, and returns it with the position of what follows.
pub fn link_at(tokens: [Str], start: Int) -> (Link, Int)? {
  var link: Link? = none, at = start
  loop {
    found: Link = match word_at(tokens, at) {
      "," | ";" => link else :comma
      "and" | "or" | "nor" | "&" | "/" => :conjunction
      "to" | "through" | "-" | "‐" | "‑" | "‒" | "–" | "—" | "―" | "−" => :range
      else => return (try link, at)
    }

    link = found
    at = skip_space(tokens, at + 1)
  }
}

// Skips what may follow a clause's number, as in "3(a) and (b)", "3 (Fees)" or "3 above".
pub fn skip_asides(tokens: [Str], start: Int) -> Int {
  var end = skip_space(tokens, start)
  loop {
    if word_at(tokens, end) is "above" | "below" { end = skip_space(tokens, end + 1) }
    open = if link_at(tokens, end) is some((_, next)) { next } else { end }
    close = closing_bracket(tokens, open) else return end
    end = skip_space(tokens, close + 1)
  }
}
