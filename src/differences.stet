// Describes how a clause's words have changed, by quotations that can't be ambiguous.
//
// A word here is whatever stands between two spaces, so a reader sees "£5." and not just "5".
import diff
import ./addressing { Address }
import ./amendment { Action }
import ./replacing { Replacement }
import ./words

// Changes with no more than this many words between them read better as one.
const max_gap = 2

// A run of the old text's words.
data Span { start: Int, end: Int }

// `becomes` has the new words that stand in place of each old one.
data Alignment { old_words: List<Str>, becomes: List<List<Str>> }

// Returns the actions that turn `before` into `after`. Both are tidy, and neither is empty. If
// `before` is an opening, a quotation from it mustn't occur in its clause's `parts` either.
pub fn describe(address: Address, before: Str, after: Str, parts: [Text] = []) -> List<Action> {
  claim if before == after { result.is_empty() }

  if before == after { return [] }

  // No quotation has a line break, so none is found across two of these.
  searched = "{before}\n{parts.join("\n")}"
  tokens = words.tokens(searched)
  alignment = align(before, after)
  if alignment.is_mostly_kept() and words.locate(tokens, words.tokens(before)) is :once(_) {
    replacements = alignment.replacements(tokens)

    // Replacing adjusts the spaces around punctuation, so it can't produce every wording.
    replaced = replacing.replace_all(before, replacements) catch _ {
      panic("the quotations are unique, and don't overlap")
    }

    if replaced == after {
      return replacements.map(each => Action.replace(address, each.quoted, each.new_words))
    }
  }

  [rewording(address, after, parts)]
}

pub fn rewording(address: Address, after: Str, parts: [Text]) -> Action {
  if parts.is_empty() { :reword(address, after) } else { :reword_opening(address.clause, after) }
}

fn align(before: Str, after: Str) -> Alignment {
  old_words = before.split(' ').list()
  new_words = after.split(' ').list()
  var becomes = List.filled(old_words.size, List<Str>()), latest = 0
  for change in diff.items(old_words, new_words) {
    if change is :same(at, _) | :removed(at) { latest = at }
    if change is :same(_, at) | :added(at) { becomes[latest].push(new_words[at]) }
  }

  Alignment { old_words, becomes }
}

fn Alignment.is_mostly_kept(self) -> Bool {
  var kept = 0
  for at, word in @old_words {
    if @becomes[at].has(word) { kept += 1 }
  }

  2 * kept >= @old_words.size
}

fn Alignment.replacements(self, tokens: [Str]) -> List<Replacement> {
  var spans = List<Span>()
  for run in @changed_runs() {
    var span = @with_context(run, tokens)
    while spans.last() is some(previous) and span.start - previous.end <= max_gap {
      span = Span { start: min(previous.start, span.start), end: max(previous.end, span.end) }
      _ = spans.pop()
    }

    spans.push(span)
  }

  // These come from no file, so they have no line.
  spans.map(span => Replacement { line: 0, quoted: @quoted(span), new_words: @new_words(span) })
}

fn Alignment.changed_runs(self) -> List<Span> {
  var runs = List<Span>()
  for at, word in @old_words {
    if @becomes[at] == [word] { continue }
    if runs.last()?.end == at {
      runs[runs.size - 1].end += 1
    } else {
      runs.push(Span { start: at, end: at + 1 })
    }
  }

  runs
}

// Widens a run until its words occur only once. The whole of the old text does, so this ends.
fn Alignment.with_context(self, run: Span, tokens: [Str]) -> Span {
  // A bare number or a bare deletion tells a reader little.
  is_bare = @old_words[run.start][0].is_digit() or @new_words(run).is_empty()
  var span = Span { start: if is_bare { max(run.start - 1, 0) } else { run.start }, end: run.end }
  var is_leftward = not is_bare
  while words.locate(tokens, words.tokens(@quoted(span))) is :ambiguous {
    // The steps grow, so that a clause that repeats itself doesn't take a search for each word.
    step = 1 + (span.end - span.start) / 8
    if is_leftward {
      span.start = max(span.start - step, 0)
    } else {
      span.end = min(span.end + step, @old_words.size)
    }

    is_leftward = not is_leftward
  }

  span
}

fn Alignment.quoted(self, span: Span) -> Text { @old_words[span.start..span.end].join(" ") }

fn Alignment.new_words(self, span: Span) -> Text {
  @becomes[span.start..span.end].flat_map(each => each).join(" ")
}
