// The "inclusive" or "both inclusive" that may follow a range.
//
// Reading a citation stops at that word, so it would hide what comes next, such as the range's
// owner or more numbers. The two checks here look past it.
import ./citations { Citation, link_at, range_ends, skip_asides }
import ./doubts { Unclear, unclear }
import ./stepping { is_name, skip_comma, skip_space, skip_words, word_at }

// The words from `start` to `end`, with any comma and space before them, after the range at `head`.
data Inclusive {
  head: Int,
  start: Int,
  end: Int,
  has_both: Bool,
  hides_number: Bool,  // With no space, as in "inclusive,6", a number is in the same token.
}

// `next` is the position of what follows the range at `head`.
fn inclusive_at(tokens: [Str], head: Size, next: Int) -> Inclusive? {
  first = skip_comma(tokens, next)
  word = skip_words(tokens, first, ["both"]) else first
  ("inclusive", number) = word_at(tokens, word).cut(',') else return none
  start = if tokens[next - 1] == " " { next - 1 } else { next }
  Inclusive {
    head,
    start,
    end: word + 1,
    has_both: word != first,
    hides_number: number is not none,
  }
}

fn Inclusive.refusal(self, tokens: [Str]) -> Unclear { unclear(tokens[@head..@end], :inclusive) }

// Checks that "inclusive" alone, after one of our ranges, doesn't lead on to a number. That's
// stricter than `check_each_without`, which lets a quantity follow.
pub fn check_no_number_follows(tokens: [Str], range: Citation) {
  found = inclusive_at(tokens, range.head, range.end) else return
  if found.has_both or found.hides_number { return }
  if link_at(tokens, skip_space(tokens, found.end)) is some((_, at)) and is_name(tokens, at) {
    fail found.refusal(tokens)
  }
}

// Checks that each of the ranges at `heads` would still be ours without its "inclusive". `is_ours`
// is given other tokens, and the range's head among those.
pub fn check_each_without(tokens: [Str], heads: [Size], is_ours: fn([Str], Size) -> Bool) {
  var found = List<Inclusive>()
  for head in heads {
    (_, last) = range_ends(tokens, head) else continue
    each = inclusive_at(tokens, head, skip_asides(tokens, last + 1)) else continue
    if each.hides_number { fail each.refusal(tokens) }
    found.push(each)
  }

  if found.is_empty() { return }

  // A comma after the word may go with it, or with the rest of the sentence.
  var dropped = Set<Int>()
  for drops_comma in [false, true] {
    for each in found {
      for at in each.start..each.end { dropped.add(at) }
      comma = skip_space(tokens, each.end)
      if drops_comma and tokens.get(comma) == "," { dropped.extend([each.end, comma]) }
    }

    kept = List.filled_by(tokens.size, at => at).filter(at => not dropped.has(at))
    rest = kept.map(at => tokens[at])
    for each in found {
      if not is_ours(rest, kept.partition_point(at => at < each.head)) { fail each.refusal(tokens) }
    }
  }
}
