// Works out whose words an instruction changes: a clause's opening, or one of its parts.
import ./amendment { Action, Instruction }
import ./lettering { Address }
import ./proposal { Proposal }
import ./source { Rejection }
import ./wording { Replacement }

// Returns the same instruction, but a clause's address in a rewording or a replacement now means
// its opening alone.
pub fn aim(in_force: Proposal, instruction: Instruction) -> Instruction {
  line = instruction.line
  action: Action = match instruction.action {
    :reword_opening(clause, new_words) => :reword(Address { clause }, new_words)
    :reword(address, _) if in_force.has_parts(address) => fail Rejection {
      line,
      message: "clause {address} has parts, so reword \"the opening of clause {address}\" or a part",
    }
    :replace(address, quoted, new_words) if in_force.has_parts(address) => {
      clause = in_force.clauses[address.clause - 1]
      part =
        wording.only_match([clause.opening] + clause.parts, Replacement { line, quoted, new_words })
      :replace(Address { ..address, part }, quoted, new_words)
    }
    else => instruction.action
  }

  Instruction { line, action }
}
