// Applies one amendment to the text in force.
import ./amendment { Instruction }
import ./lettering { Address }
import ./numbering { is_renumbered }
import ./order { Source }
import ./proposal { Proposal }
import ./references { OwnTitle }
import ./source { Rejection }
import ./wording { Replacement }
import ./words

// `old_addresses` has the address that each clause had before the amendment, unless it's new.
// `new_numbers` has what a reference to each old number or label became.
pub data Revision {
  proposal: Proposal,
  old_addresses: Map<Address, Address>,
  new_numbers: Map<Text, Int>,
}

// A clause with its new words, but with references that still use the old numbers. `line` is that
// of the first instruction that wrote any of its words.
data Worded { text: Text, line: Int?, description: Text }

pub fn apply(in_force: Proposal, instructions: [Instruction]) -> Revision {
  claim if succeeds {
    order.arrange(in_force.clauses.size, instructions) returns sources
      and result.old_addresses == old_addresses(sources)
      and result.proposal.clauses.size == sources.size
  }

  // A reference to a clause of the text in force points at that very clause afterward.
  claim if succeeds {
    every clause: Int {
      if result.new_numbers.get("{clause}") is some(number) {
        result.old_addresses.get(Address { clause: number }) == Address { clause }
      }
    }
  }

  claim if succeeds {
    are_new_numbers(
      result.new_numbers,
      order.arrange(in_force.clauses.size, instructions),
      instructions,
    )
  }

  // Each clause has the words that the instructions give it, and then only its references change.
  claim if succeeds {
    every at, origin in order.arrange(in_force.clauses.size, instructions) {
      is_amended(
        result.proposal.clauses[at],
        origin,
        in_force.clauses,
        instructions,
        result.new_numbers,
        in_force.own_title(),
      )
    }
  }

  claim if succeeds {
    result.proposal.heading.size == in_force.heading.size and every at, text in in_force.heading {
      is_renumbered(result.proposal.heading[at], text, result.new_numbers, in_force.own_title())
    }
  }

  // An amendment is accepted only if each quotation occurs exactly once in its clause as it stood.
  claim if succeeds {
    every each in instructions {
      if each.action is :replace(clause, quoted, _) {
        is_unambiguous(quoted, in_force.clauses[clause - 1])
      }
    }
  }

  sources = order.arrange(in_force.clauses.size, instructions)
  targets = Targets {
    numbers: new_numbers(sources, instructions),
    strikes: strike_lines(instructions),
    own_title: in_force.own_title(),
  }

  edits = edits_by_clause(instructions, targets.strikes)

  var clauses = List<Text>()
  for at, origin in sources {
    invariant clauses.size == at and every i in 0..at {
      is_amended(
        clauses[i],
        sources[i],
        in_force.clauses,
        instructions,
        targets.numbers,
        targets.own_title,
      )
    }

    invariant every each in instructions {
      if each.action is :replace(clause, quoted, _) and sources[..at].has(:existing(clause)) {
        is_unambiguous(quoted, in_force.clauses[clause - 1])
      }
    }

    worded = match origin {
      :existing(clause) => edited(clause, in_force.clauses[clause - 1], edits.get(clause) else [])
      :inserted(index) => inserted(instructions[index])
    }

    clauses.push(targets.follow(worded))
  }

  // A clause that's quoted exists and isn't struck, so the loop has come to it.
  prove every each in instructions {
    if each.action is :replace(clause, _, _) {
      1 <= clause <= in_force.clauses.size and not order.is_struck(clause, instructions)
    }
  }

  heading = in_force.heading.map(text => targets.follow(Worded {
    text,
    line: none,
    description: "the heading",
  }))

  Revision {
    proposal: Proposal { heading, clauses },
    old_addresses: old_addresses(sources),
    new_numbers: targets.numbers,
  }
}

fn old_addresses(sources: [Source]) -> Map<Address, Address> {
  var addresses = Map<Address, Address>()
  for at, origin in sources {
    if origin is :existing(clause) { addresses[Address { clause: at + 1 }] = Address { clause } }
  }

  addresses
}

spec fn is_unambiguous(quoted: Str, text: Str) -> Bool {
  words.locate(words.tokens(text), words.tokens(quoted)) is :once(_)
}

// Whether `name` is the old number or the label of the clause that comes from `origin`.
spec fn is_called(name: Str, origin: Source, instructions: [Instruction]) -> Bool {
  match origin {
    :existing(clause) => name == "{clause}"
    :inserted(index) => index < instructions.size
      and instructions[index].action is :insert(some(label), _, _)
      and label == name
  }
}

// Whether each name leads to the position of the clause that has it, and no other name is listed.
spec fn are_new_numbers(
  numbers: Map<Text, Int>,
  sources: [Source],
  instructions: [Instruction],
) -> Bool {
  (every name, number in numbers {
    1 <= number <= sources.size and is_called(name, sources[number - 1], instructions)
  })
    and every at, origin in sources {
      every name: Text {
        if is_called(name, origin, instructions) { numbers.get(name) == at + 1 }
      }
    }
}

// Whether `text` is what the clause from `origin` should say after the amendment.
spec fn is_amended(
  text: Str,
  origin: Source,
  in_force: [Text],
  instructions: [Instruction],
  numbers: Map<Text, Int>,
  own_title: OwnTitle,
) -> Bool {
  match origin {
    :inserted(index) => instructions.get(index)?.action is some(:insert(_, _, new_words))
      and is_renumbered(text, new_words, numbers, own_title)
    :existing(clause) => 1 <= clause <= in_force.size
      and edited_words(in_force[clause - 1], edits_of(clause, instructions)) is some(new_words)
      and is_renumbered(text, new_words, numbers, own_title)
  }
}

// A clause's words after its edits, or none if those have to be rejected.
spec fn edited_words(text: Text, edits: [Instruction]) -> Text? {
  if edits.size == 0 { return text }
  if edits.size == 1 and edits[0].action is :reword(_, new_words) { return new_words }
  if edits.any(each => each.action is not :replace(_, _, _)) { return none }
  if wording.replace_all(text, edits.map(each => as_replacement(each))) returns amended {
    amended
  } else {
    none
  }
}

spec fn as_replacement(instruction: Instruction) -> Replacement {
  match instruction.action {
    :replace(_, quoted, new_words) => Replacement { line: instruction.line, quoted, new_words }
    else => Replacement { line: instruction.line, quoted: "", new_words: "" }
  }
}

// The instructions that change a clause's words.
spec fn edits_of(clause: Int, instructions: [Instruction]) -> [Instruction] {
  instructions.filter(each => each.action is :reword(n, _) | :replace(n, _, _) and n == clause)
}

// Maps each old number and each label to the number that its clause will have.
fn new_numbers(sources: [Source], instructions: [Instruction]) -> Map<Text, Int> {
  proved require every j in 0..sources.size {
    every i in 0..j { sources[i] != sources[j] }
  }

  claim if succeeds { are_new_numbers(result, sources, instructions) }

  var numbers = Map<Text, Int>()
  for position, origin in sources {
    invariant are_new_numbers(numbers, sources[..position], instructions)

    match origin {
      :existing(clause) => numbers["{clause}"] = position + 1
      :inserted(index) => if instructions[index].action is :insert(some(label), _, _) {
        if numbers.has(label) {
          fail Rejection {
            line: instructions[index].line,
            message: "another new clause is also called {label}",
          }
        }

        numbers[label] = position + 1
      }
    }
  }

  numbers
}

fn strike_lines(instructions: [Instruction]) -> Map<Text, Int> {
  claim every each in instructions {
    if each.action is :strike(clause) { result.has("{clause}") }
  }

  var lines = Map<Text, Int>()
  for instruction in instructions {
    if instruction.action is :strike(clause) { lines["{clause}"] = instruction.line }
  }

  lines
}

// Groups the instructions that change an existing clause's words.
fn edits_by_clause(
  instructions: [Instruction],
  strikes: Map<Text, Int>,
) -> Map<Int, List<Instruction>> {
  claim if succeeds {
    every clause: Int {
      (result.get(clause) else []) == edits_of(clause, instructions)
    }
  }

  claim if succeeds {
    every each in instructions {
      if each.action is :reword(clause, _) | :replace(clause, _, _) { not strikes.has("{clause}") }
    }
  }

  var edits = Map<Int, List<Instruction>>()
  for instruction in instructions {
    :reword(clause, _) | :replace(clause, _, _) = instruction.action else continue
    if strikes.has("{clause}") {
      fail Rejection {
        line: instruction.line,
        message: "this amendment also strikes clause {clause}",
      }
    }

    edits.get_or_insert(clause, []).push(instruction)
  }

  edits
}

fn edited(clause: Int, text: Str, edits: [Instruction]) -> Worded {
  claim if succeeds { edited_words(text, edits) == result.text }
  claim if succeeds {
    every each in edits {
      if each.action is :replace(_, quoted, _) { is_unambiguous(quoted, text) }
    }
  }

  first = edits.first() else return Worded { text, line: none, description: "clause {clause}" }
  description = "the new wording of clause {clause}"
  if first.action is :reword(_, new_words) and edits.size == 1 {
    return Worded { text: new_words, line: first.line, description }
  }

  replacements = edits.map(instruction => {
    line = instruction.line
    :replace(_, quoted, new_words) = instruction.action else fail Rejection {
      line,
      message: "another instruction also changes clause {clause}'s words",
    }

    Replacement { line, quoted, new_words }
  })

  amended = wording.replace_all(text, replacements)
  if amended.is_empty() {
    fail Rejection { line: first.line, message: "clause {clause} would have no words; strike it" }
  }

  Worded { text: amended, line: first.line, description }
}

fn inserted(instruction: Instruction) -> Worded {
  :insert(_, _, text) = instruction.action else panic("only an insertion makes a new clause")
  Worded { text, line: instruction.line, description: "the new clause" }
}

// What became of each clause that a reference may name: its new number, or the line that struck it.
data Targets { numbers: Map<Text, Int>, strikes: Map<Text, Int>, own_title: OwnTitle }

// Returns the text with its references in the new numbering.
fn Targets.follow(self, worded: Worded) -> Text {
  claim if succeeds { is_renumbered(result, worded.text, @numbers, @own_title) }

  numbering.renumber_text(worded.text, @numbers, @own_title) catch e {
    message = match e {
      references.Unclear(unclear) => unclear.message()
      numbering.Dangling(dangling) => {
        citation = "{worded.description} refers to clause {dangling.name}"
        if @strikes.get(dangling.name) is some(line) {
          fail Rejection { line, message: "{citation}, which this strikes" }
        }

        "{citation}, which doesn't exist"
      }
    }

    line = worded.line else panic("the references in force were checked when they were written")
    fail Rejection { line, message }
  }
}
