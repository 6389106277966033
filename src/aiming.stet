// Works out whose words an instruction changes: a clause's opening, or one of its parts.
import ./addressing { Address }
import ./amendment { Action, Instruction }
import ./proposal { Proposal }
import ./replacing { Replacement }
import ./source { Rejection }
import ./words

// Returns the same instructions, but a clause's address in a rewording or a replacement now means
// its opening alone.
pub fn aim_all(in_force: Proposal, instructions: [Instruction]) -> List<Instruction> {
  claim if succeeds {
    result.size == instructions.size and every at, each in instructions {
      result[at].line == each.line and is_aimed(result[at].action, each.action, in_force)
    }
  }

  instructions.map(each => aim(in_force, each))
}

spec fn is_aimed(aimed: Action, action: Action, in_force: Proposal) -> Bool {
  match action {
    :reword_opening(clause, new_words) => aimed == :reword(Address { clause }, new_words)
    :reword(address, _) => aimed == action and not in_force.has_parts(address)
    :replace(address, quoted, new_words) if in_force.has_parts(address) => aimed
        is :replace(found, _, _)
      and aimed == :replace(found, quoted, new_words)
      and in_force.has(found)
      and found.whole() == address
      and is_nowhere_else(quoted, found, in_force)
    else => aimed == action
  }
}

// Whether the quoted words are absent from the rest of the clause.
spec fn is_nowhere_else(quoted: Str, found: Address, in_force: Proposal) -> Bool {
  every other: Address {
    if in_force.has(other) and other.clause == found.clause and other != found {
      words.locate(words.tokens(in_force.words_at(other)), words.tokens(quoted)) is :absent
    }
  }
}

fn aim(in_force: Proposal, instruction: Instruction) -> Instruction {
  claim if succeeds {
    result.line == instruction.line and is_aimed(result.action, instruction.action, in_force)
  }

  line = instruction.line
  action: Action = match instruction.action {
    :reword_opening(clause, new_words) => :reword(Address { clause }, new_words)
    :reword(address, _) if in_force.has_parts(address) => fail Rejection {
      line,
      message: "clause {address} has parts, so reword \"the opening of clause {address}\" or a part",
    }
    :replace(address, quoted, new_words) if in_force.has_parts(address) => {
      clause = in_force.clauses[address.clause - 1]
      part = replacing.only_match([clause.opening] + clause.parts, Replacement {
        line,
        quoted,
        new_words,
      })

      :replace(Address { ..address, part }, quoted, new_words)
    }
    else => instruction.action
  }

  Instruction { line, action }
}
