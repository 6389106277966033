// Gives an opening or a part the words that an amendment writes for it.
import ./addressing { Address }
import ./amendment { Instruction }
import ./proposal { Proposal }
import ./replacing { Replacement }
import ./source { Rejection }
import ./words

// An opening or a part with its new words, but with references that still use the old numbers.
// `line` is that of the first instruction that wrote any of its words.
pub data PendingText { text: Text, line: Int?, description: Text }

// Groups the instructions that change existing words.
pub fn edits_by_address(
  instructions: [Instruction],
  strikes: Map<Text, Int>,
) -> Map<Address, List<Instruction>> {
  claim if succeeds {
    every address: Address {
      (result.get(address) else []) == edits_of(address, instructions)
    }
  }

  claim if succeeds {
    every each in instructions {
      if each.action is :reword(address, _) | :replace(address, _, _) {
        not strikes.has(address.text())
      }
    }
  }

  var edits = Map<Address, List<Instruction>>()
  for instruction in instructions {
    :reword(address, _) | :replace(address, _, _) = instruction.action else continue
    if strikes.has(address.text()) {
      fail Rejection {
        line: instruction.line,
        message: "this amendment also strikes clause {address}",
      }
    }

    edits.get_or_insert(address, []).push(instruction)
  }

  edits
}

pub fn edited(in_force: Proposal, address: Address, edits: [Instruction]) -> PendingText {
  claim if succeeds {
    edited_words(in_force.words_at(address), edits) == result.text
  }

  claim if succeeds {
    every each in edits {
      if each.action is :replace(_, quoted, _) {
        is_unambiguous(quoted, in_force.words_at(address))
      }
    }
  }

  text = in_force.words_at(address)
  first = edits.first()
    else return PendingText { text, line: none, description: "clause {address}" }
  description = "the new wording of clause {address}"
  if first.action is :reword(_, new_words) and edits.size == 1 {
    return PendingText { text: new_words, line: first.line, description }
  }

  replacements = edits.map(instruction => {
    line = instruction.line
    :replace(_, quoted, new_words) = instruction.action else fail Rejection {
      line,
      message: "another instruction also changes clause {address}'s words",
    }

    Replacement { line, quoted, new_words }
  })

  amended = replacing.replace_all(text, replacements)
  if amended.is_empty() {
    problem = if in_force.has_parts(address) { "no opening" } else { "no words; strike it" }
    fail Rejection { line: first.line, message: "clause {address} would have {problem}" }
  }

  PendingText { text: amended, line: first.line, description }
}

pub fn inserted(instruction: Instruction) -> PendingText {
  :insert(_, place, text) = instruction.action else panic("only an insertion makes a new clause")
  description = if place.is_for_part() { "the new part" } else { "the new clause" }
  PendingText { text, line: instruction.line, description }
}

// No instruction changes the heading's words.
pub fn in_heading(text: Str) -> PendingText {
  PendingText { text, line: none, description: "the heading" }
}

// The instructions that change the words at an address.
pub spec fn edits_of(address: Address, instructions: [Instruction]) -> [Instruction] {
  instructions.filter(each => each.action is :reword(a, _) | :replace(a, _, _) and a == address)
}

// A clause's words after its edits, or none if those have to be rejected.
pub spec fn edited_words(text: Text, edits: [Instruction]) -> Text? {
  if edits.size == 0 { return text }
  if edits.size == 1 and edits[0].action is :reword(_, new_words) { return new_words }
  if edits.any(each => each.action is not :replace(_, _, _)) { return none }
  if replacing.replace_all(text, edits.map(each => as_replacement(each))) returns amended {
    amended
  } else {
    none
  }
}

spec fn as_replacement(instruction: Instruction) -> Replacement {
  match instruction.action {
    :replace(_, quoted, new_words) => Replacement { line: instruction.line, quoted, new_words }
    else => Replacement { line: instruction.line, quoted: "", new_words: "" }
  }
}

pub spec fn is_unambiguous(quoted: Str, text: Str) -> Bool {
  words.locate(words.tokens(text), words.tokens(quoted)) is :once(_)
}
