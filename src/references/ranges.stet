// Reads ranges, as in "clauses 2 to 4", from words whose references have all been checked and given
// their numbers. Whether an amendment changes what one covers is for coverage.stet to say.
import ../words
import ./citations { citation_at, range_ends }
import ./ownership { owner_at }

// The clauses from one number to another, with both included.
pub data Range { first: Int, last: Int }

pub Range is Shown {
  fn text(self) -> Text { "clauses {@first} to {@last}" }
}

pub fn Range.has(self, clause: Int?) -> Bool {
  clause is some(number) and @first <= number <= @last
}

pub fn ranges_in(text: Str) -> List<Range> {
  if not may_have_range(text) { return [] }
  mentions(words.tokens(text)).map(mention => mention.range)
}

// Most texts have no range, and this is far quicker than splitting them into tokens.
pub fn may_have_range(text: [u8]) -> Bool {
  link = " to "
  for at in link.size..text.size {
    if text[at].is_digit() and text[at - link.size..at].equals_no_case_ascii(link) { return true }
  }

  false
}

// One of our ranges, and the positions of its two numbers among the tokens.
pub data Mention { range: Range, first_at: Int, last_at: Int }

pub fn mentions(tokens: [Str]) -> List<Mention> {
  var found = List<Mention>()
  for head in 0..tokens.size {
    (first_at, last_at) = range_ends(tokens, head) else continue
    citation = citation_at(tokens, head) else panic("a range is a citation")
    if owner_at(tokens, citation.end) is :this_proposal {
      range = Range { first: clause_number(tokens[first_at]), last: clause_number(tokens[last_at]) }
      found.push(Mention { range, first_at, last_at })
    }
  }

  found
}

fn clause_number(name: Str) -> Int { name.to_int() else panic("the text in force has no labels") }

pub const forward_rule = "a range's first number must be lower than its second"

pub spec fn run_forward(ranges: [Range]) -> Bool {
  every range in ranges { range.first < range.last }
}

// Finds a range that breaks that rule.
pub fn backward_range(text: Str) -> Range? {
  claim (result is none) == run_forward(ranges_in(text))

  ranges_in(text).first_where(range => range.first >= range.last)
}
