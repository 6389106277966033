// Replaces quoted words in one clause.
import ./amendment { quote }
import ./source { Rejection }
import ./words

pub data Replacement { line: Int, quoted: Text, new_words: Text }

// A replacement, and the tokens that it covers.
data Splice { start: Size, end: Size, replacement: Replacement }

// Every quotation is looked for in `text` as it's given, so one replacement can't hide or supply
// another's words.
pub fn replace_all(text: Str, replacements: [Replacement]) -> Text {
  claim if succeeds {
    every each in replacements {
      words.locate(words.tokens(text), words.tokens(each.quoted)) is :once(_)
    }
  }

  tokens = words.tokens(text)
  var splices = List<Splice>()
  for replacement in replacements { splices.push(find(tokens, replacement)) }
  splices.sort_by_int(splice => splice.start)

  var amended = "", done = 0
  for splice in splices {
    if splice.start < done {
      fail splice.replacement.rejection("overlaps other words that this amendment replaces")
    }

    append(edit amended, tokens[done..splice.start].join(""))
    append(edit amended, splice.replacement.new_words)
    done = splice.end
  }

  append(edit amended, tokens[done..].join(""))
  words.tidy(amended)
}

fn find(tokens: [Str], replacement: Replacement) -> Splice {
  quoted = words.tokens(replacement.quoted)
  match words.locate(tokens, quoted) {
    :once(start) => Splice { start, end: start + quoted.size, replacement }
    :absent => fail replacement.rejection("isn't in this clause")
    :ambiguous => fail replacement.rejection("is in this clause more than once; quote more words")
  }
}

fn Replacement.rejection(self, problem: Str) -> Rejection {
  Rejection { line: @line, message: "{quote(@quoted)} {problem}" }
}

// Joins text at a cut, without running two words together or stranding a mark after a space.
fn append(edit text: Text, next: Str) {
  if words.starts_with_closing_mark(next) {
    text.truncate(text.trim_end().size)
  } else if words.would_merge(text, next) {
    text.push(' ')
  }

  text.add(if text.ends_with("(") { next.trim_start() } else { next })
}
