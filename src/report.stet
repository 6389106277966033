// Lays out what the command prints.
import unicode
import ./combine
import ./history { History }

pub table Section | title: Str {
  amendment       | "Combined amendment, in the original numbering"
  text            | "Final text"
  numbers         | "Old and new numbers"
}

// A section that's printed alone has no title, so that it can be saved and read again.
pub fn write(past: History, only: Section?) -> Text {
  if only is some(section) { return body(past, section) }
  Section.all
    .map(section => "{section.title}\n{"=".repeat(section.title.size)}\n{body(past, section)}")
    .join("\n")
}

fn body(past: History, section: Section) -> Text {
  match section {
    :amendment => combine.combined_text(past)
    :text => past.current.text()
    :numbers => number_table(past)
  }
}

// Lists the original clauses in their order, and then the new ones.
fn number_table(past: History) -> Text {
  var rows: List<List<Text>> = [["Old", "New"]]
  current_addresses = past.current_addresses()
  for origin in past.original.addresses() {
    new: Text = if current_addresses.get(origin) is some(address) { "{address}" } else { "struck" }
    rows.push(["{origin}", new])
  }

  for address in past.current.addresses() {
    if not past.origins.has(address) { rows.push(["inserted", "{address}"]) }
  }

  unicode.format_table(rows, [])
}
