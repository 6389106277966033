// Lays out what the command prints.
import unicode
import ./combine
import ./history { History }

pub table Part | title: Str {
  amendment    | "Combined amendment, in the original numbering"
  text         | "Final text"
  numbers      | "Old and new numbers"
}

// A part that's printed alone has no title, so that it can be saved and read again.
pub fn write(past: History, only: Part?) -> Text {
  if only is some(part) { return body(past, part) }
  Part.all.map(part => "{part.title}\n{"=".repeat(part.title.size)}\n{body(past, part)}").join("\n")
}

fn body(past: History, part: Part) -> Text {
  match part {
    :amendment => combine.combined_text(past)
    :text => past.current.text()
    :numbers => number_table(past)
  }
}

// Lists the original clauses in their order, and then the new ones.
fn number_table(past: History) -> Text {
  var rows: List<List<Text>> = [["Old", "New"]]
  for index, current in past.current_numbers() {
    rows.push(["{index + 1}", if current is some(number) { "{number}" } else { "struck" }])
  }

  for index, origin in past.origins {
    if origin is none { rows.push(["inserted", "{index + 1}"]) }
  }

  unicode.format_table(rows, [])
}
