// Helpers for the tests that take a proposal through several amendments.
import ./amendment
import ./history { History }
import ./proposal
import ./report

pub fn history_of(original: Str, amendments: [Str]) -> History {
  var past = History(proposal.parse(original))
  for text in amendments { past.amend(amendment.parse(text)) }
  past
}

// Returns the lines of the combined amendment.
pub fn combined(original: Str, amendments: [Str]) -> List<Text> {
  report.write(history_of(original, amendments), :amendment).lines().map(line => "{line}")
}

// Returns each current clause's original number, or none if it's new.
pub fn old_numbers(past: History) -> List<Int?> {
  past.current.addresses().map(address => past.origins.get(address)?.clause)
}
