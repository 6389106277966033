// Replaces quoted words in one clause.
import ./amendment { quote }
import ./source { Rejection }
import ./words

pub data Replacement { line: Int, quoted: Text, new_words: Text }

// A replacement, and the tokens that it covers.
data Splice { start: Size, end: Size, replacement: Replacement } where start < end

// Every quotation is looked for in `text` as it's given, so one replacement can't hide or supply
// another's words.
pub fn replace_all(text: Str, replacements: [Replacement]) -> Text {
  claim if succeeds {
    every each in replacements {
      words.locate(words.tokens(text), words.tokens(each.quoted)) is :once(_)
    }
  }

  claim succeeds == (find_all(words.tokens(text), replacements) returns _)
  claim if succeeds {
    result == words.tidy(assemble(words.tokens(text), find_all(words.tokens(text), replacements)))
  }

  tokens = words.tokens(text)
  words.tidy(assemble(tokens, find_all(tokens, replacements)))
}

// Returns what each replacement covers, from left to right.
fn find_all(tokens: [Str], replacements: [Replacement]) -> List<Splice> {
  // They're accepted just if each quotation occurs once, and no two overlap.
  spec are_found = every each in replacements { find(tokens, each) returns _ }
  claim succeeds
    == (are_found and every j in 0..replacements.size {
      every i in 0..j {
        are_apart(find(tokens, replacements[i]), find(tokens, replacements[j]))
      }
    })

  claim if succeeds {
    is_permutation(result.map(splice => splice.replacement), replacements)
  }

  claim if succeeds {
    every splice in result { splice == find(tokens, splice.replacement) }
  }

  claim if succeeds { are_in_order(result) }

  var splices = List<Splice>()
  for at, replacement in replacements {
    invariant splices.size == at
    invariant every i in 0..at {
      splices[i] == find(tokens, replacements[i]) and splices[i].replacement == replacements[i]
    }

    splices.push(find(tokens, replacement))
  }

  splices.sort_by_int(splice => splice.start)

  for at in 1..splices.size {
    invariant are_in_order(splices[..min(at, splices.size)])

    if splices[at].start < splices[at - 1].end {
      fail splices[at].replacement.rejection("overlaps other words that this amendment replaces")
    }
  }

  splices
}

spec fn are_apart(a: Splice, b: Splice) -> Bool { a.end <= b.start or b.end <= a.start }

spec fn are_in_order(splices: [Splice]) -> Bool {
  every j in 0..splices.size {
    every i in 0..j { splices[i].end <= splices[j].start }
  }
}

// Puts the new words in. Apart from spaces, nothing outside the quotations changes.
fn assemble(tokens: [Str], splices: [Splice]) -> Text {
  claim without_spaces(result)
    == without_spaces(up_to_last(tokens, splices) + between(tokens, end_of(splices), tokens.size))

  var amended = "", done = 0
  for at, splice in splices {
    invariant done == end_of(splices[..at])
    invariant without_spaces(amended) == without_spaces(up_to_last(tokens, splices[..at]))

    append(edit amended, tokens[done..splice.start].join(""))
    append(edit amended, splice.replacement.new_words)
    done = splice.end
  }

  append(edit amended, tokens[done..].join(""))
  amended
}

// The amended text, as far as the end of the last new words.
spec fn up_to_last(tokens: [Str], splices: [Splice]) -> [u8] {
  last = splices.last() else return []
  earlier = splices[..splices.size - 1]
  kept = between(tokens, end_of(earlier), last.start)
  up_to_last(tokens, earlier) + kept + last.replacement.new_words
}

spec fn end_of(splices: [Splice]) -> Int { splices.last()?.end else 0 }

spec fn between(tokens: [Str], start: Int, end: Int) -> [u8] {
  if 0 <= start <= end <= tokens.size { tokens[start..end].join("") } else { [] }
}

spec fn without_spaces(text: [u8]) -> [u8] { text.filter(byte => not byte.is_space()) }

fn find(tokens: [Str], replacement: Replacement) -> Splice {
  claim succeeds == (words.locate(tokens, words.tokens(replacement.quoted)) is :once(_))
  claim if succeeds {
    result.replacement == replacement
      and result.end <= tokens.size
      and tokens[result.start..result.end] == words.tokens(replacement.quoted)
  }

  quoted = words.tokens(replacement.quoted)
  match words.locate(tokens, quoted) {
    :once(start) => Splice { start, end: start + quoted.size, replacement }
    :absent => fail replacement.rejection(absent)
    :ambiguous => fail replacement.rejection(ambiguous)
  }
}

// Searches each text separately, and returns the index of the one that has the only match.
pub fn only_match(texts: [Text], replacement: Replacement) -> Size {
  claim succeeds == any at in 0..texts.size { is_only_in(replacement.quoted, texts, at) }
  claim if succeeds {
    result < texts.size and is_only_in(replacement.quoted, texts, result)
  }

  quoted = words.tokens(replacement.quoted)
  var found: Size? = none
  for at, text in texts {
    invariant is_only_in(replacement.quoted, texts[..at], found else -1)
    invariant if found is some(index) { index < at }

    match words.locate(words.tokens(text), quoted) {
      :absent => {}
      :once(_) if found is none => found = at
      else => fail replacement.rejection(ambiguous)
    }
  }

  found else fail replacement.rejection(absent)
}

pub spec fn is_only_in(quoted: Str, texts: [Text], index: Int) -> Bool {
  every at, text in texts {
    match words.locate(words.tokens(text), words.tokens(quoted)) {
      :absent => at != index
      :once(_) => at == index
      :ambiguous => false
    }
  }
}

const absent = "isn't in this clause"
const ambiguous = "is in this clause more than once; quote more words"

fn Replacement.rejection(self, problem: Str) -> Rejection {
  Rejection { line: @line, message: "{quote(@quoted)} {problem}" }
}

// Joins text at a cut, without running two words together or stranding a mark after a space.
fn append(edit text: Text, next: Str) {
  claim without_spaces(text) == without_spaces(old text) + without_spaces(next)

  proof trimming_takes_only_spaces(text)
  proof trimming_takes_only_spaces(next)
  if words.starts_with_closing_mark(next) {
    text.truncate(text.trim_end().size)
  } else if words.would_merge(text, next) {
    text.push(' ')
  }

  text.add(if words.ends_with_opening_mark(text) { next.trim_start() } else { next })
}

proof fn trimming_takes_only_spaces(text: Str) {
  claim without_spaces(text.trim_start()) == without_spaces(text)
  claim without_spaces(text[..text.trim_end().size]) == without_spaces(text)

  filter_none(text.bytes[text.trim_end().size..], byte => not byte.is_space())
}
