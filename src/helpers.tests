// Proposals and helpers for the tests that take a proposal through several amendments.
import ./amendment
import ./history { History }
import ./proposal
import ./report

pub const market = """
  1. Stalls open at 8 am.
  2. Traders pay under clause 3.
  3. The fee is £5.
  4. No dogs.
  """

pub const lettered_market = """
  Fees are in clause 2(b).

  1. Stalls open at 8 am.
  2. A trader must:
     (a) hold a permit;
     (b) pay £5 a day; and
     (c) leave by 7 pm.
  3. The clerk may:
     (a) warn under clause 2(c)(i);
     (b) close a stall.
  """

pub fn history_of(original: Str, amendments: [Str]) -> History {
  var past = History(proposal.parse(original))
  for text in amendments { past.amend(amendment.parse(text)) }
  past
}

// Returns the lines of the combined amendment.
pub fn combined(original: Str, amendments: [Str]) -> List<Text> {
  report.write(history_of(original, amendments), :amendment).lines().map(line => "{line}")
}

// Returns each current clause's original number, or none if it's new.
pub fn old_numbers(past: History) -> List<Int?> {
  past.current.addresses().map(address => past.origins.get(address)?.clause)
}
