import ./amendment
import ./proposal
import ./revision

fn amended(text: Str, instructions: Str) -> Text {
  revision.apply(proposal.parse(decode(text)), amendment.parse(decode(instructions))).proposal
    .text()
}

const invisible_chars = List
  .filled_by(0x10000, code => code)
  .filter_map(code => Char.of(u32(code)))
  .filter(c => unicode.is_default_ignorable(c))

test "an invisible character is refused, or else changes nothing" {
  plain = "1. fee, fee: clause 2\n2. B"
  at = each(0..=plain.size)
  for c in invisible_chars {
    text = "{plain[..at]}{c}{plain[at..]}"
    _ = decode(text) catch _ { continue }
    expect amended(text, "Move clause 2 to the start") == "1. B\n2. fee, fee: clause 1\n"
    expect amended(text, `In clause 1, replace "fee" with "x"`) fails Rejection { .. }
  }
}

test "how an accent is encoded makes no difference" (more: Text) {
  text = "Café Ångström {more}"
  composed = decode(unicode.nfc(text)) catch _ { return }
  expect decode(unicode.nfd(text)) == composed
}
