// Applies one amendment to the text in force.
import ./aiming
import ./amendment { Instruction }
import ./lettering { Address }
import ./numbering { is_renumbered }
import ./order { Group, Source }
import ./proposal { Clause, Proposal }
import ./references { Context }
import ./source { Rejection }
import ./wording { Replacement }
import ./words

// `old_addresses` has the address that each clause and part had before, unless it's new.
// `new_numbers` has what a reference to each old address or label became.
pub data Revision {
  proposal: Proposal,
  old_addresses: Map<Address, Address>,
  new_numbers: Map<Text, Address>,
}

// An opening or a part with its new words, but with references that still use the old numbers.
// `line` is that of the first instruction that wrote any of its words.
data Worded { text: Text, line: Int?, description: Text }

// `added_parts` are those in force that came from earlier amendments.
pub fn apply(
  in_force: Proposal,
  instructions: [Instruction],
  added_parts: [Address] = [],
) -> Revision {
  claim if succeeds {
    order.arrange(in_force, instructions) returns groups
      and result.old_addresses == old_addresses(order.by_address(groups))
      and every address: Address {
        result.proposal.has(address) == order.by_address(groups).has(address)
      }
  }

  // A reference to a clause or a part of the text in force points at that very one afterward.
  claim if succeeds {
    every cited: Address {
      if result.new_numbers.get(cited.text()) is some(address) {
        result.old_addresses.get(address) == cited
      }
    }
  }

  claim if succeeds {
    are_new_numbers(
      result.new_numbers,
      order.by_address(order.arrange(in_force, instructions)),
      instructions,
    )
  }

  // Each opening and part has the words that the instructions give it, and then only its references
  // change.
  claim if succeeds {
    every address, origin in order.by_address(order.arrange(in_force, instructions)) {
      is_amended(
        result.proposal.words_at(address),
        origin,
        in_force,
        instructions.map(each => aiming.aim(in_force, each)),
        result.new_numbers,
        context_of(in_force, instructions, added_parts),
      )
    }
  }

  claim if succeeds {
    result.proposal.heading.size == in_force.heading.size and every at, text in in_force.heading {
      is_renumbered(
        result.proposal.heading[at],
        text,
        result.new_numbers,
        context_of(in_force, instructions, added_parts),
      )
    }
  }

  // An amendment is accepted only if each quotation occurs exactly once in its clause as it stood.
  claim if succeeds {
    every each in instructions {
      if aiming.aim(in_force, each).action is :replace(address, quoted, _) {
        is_unambiguous(quoted, in_force.words_at(address))
      }
    }
  }

  groups = order.arrange(in_force, instructions)
  sources = order.by_address(groups)
  targets = Targets {
    numbers: new_numbers(sources, instructions),
    strikes: strike_lines(in_force, instructions),
    context: context_of(in_force, instructions, added_parts),
  }

  aimed = instructions.map(each => aiming.aim(in_force, each))
  edits = edits_by_address(aimed, targets.strikes)

  var amended = Map<Address, Text>()
  for address, origin in sources {
    worded = match origin {
      :existing(old_address) => edited(in_force, old_address, edits.get(old_address) else [])
      :inserted(index) => inserted(instructions[index])
    }

    amended[address] = targets.follow(worded)
  }

  heading = in_force.heading.map(text => targets.follow(Worded {
    text,
    line: none,
    description: "the heading",
  }))

  Revision {
    proposal: Proposal { heading, clauses: clauses_of(groups, amended) },
    old_addresses: old_addresses(sources),
    new_numbers: targets.numbers,
  }
}

fn context_of(in_force: Proposal, instructions: [Instruction], added_parts: [Address]) -> Context {
  var new_parts = Set.of(added_parts.map(address => address.text()))
  for instruction in instructions {
    if instruction.action is :insert(some(label), place, _) and place.is_for_part() {
      new_parts.add(label)
    }
  }

  Context { own_title: in_force.own_title(), new_parts }
}

// Returns clauses that have as many parts as the groups, and these words.
fn clauses_of(groups: [Group], texts: Map<Address, Text>) -> List<Clause> {
  List.filled_by(groups.size, index => Clause {
    opening: texts[Address { clause: index + 1 }],
    parts: List.filled_by(
      groups[index].parts.size,
      at => texts[Address { clause: index + 1, part: at + 1 }],
    ),
  })
}

fn old_addresses(sources: Map<Address, Source>) -> Map<Address, Address> {
  var addresses = Map<Address, Address>()
  for address, origin in sources {
    if origin is :existing(old_address) { addresses[address] = old_address }
  }

  addresses
}

spec fn is_unambiguous(quoted: Str, text: Str) -> Bool {
  words.locate(words.tokens(text), words.tokens(quoted)) is :once(_)
}

// Whether `name` is the old address or the label of what comes from `origin`.
spec fn is_called(name: Str, origin: Source, instructions: [Instruction]) -> Bool {
  match origin {
    :existing(address) => name == address.text()
    :inserted(index) => index < instructions.size
      and instructions[index].action is :insert(some(label), _, _)
      and label == name
  }
}

// Whether each name leads to the clause or part that has it, and no other name is listed.
spec fn are_new_numbers(
  numbers: Map<Text, Address>,
  sources: Map<Address, Source>,
  instructions: [Instruction],
) -> Bool {
  (every name, address in numbers {
    sources.get(address) is some(origin) and is_called(name, origin, instructions)
  })
    and every address, origin in sources {
      every name: Text {
        if is_called(name, origin, instructions) { numbers.get(name) == address }
      }
    }
}

// Whether `text` is what the opening or part from `origin` should say after the amendment.
spec fn is_amended(
  text: Str,
  origin: Source,
  in_force: Proposal,
  instructions: [Instruction],
  numbers: Map<Text, Address>,
  context: Context,
) -> Bool {
  match origin {
    :inserted(index) => instructions.get(index)?.action is some(:insert(_, _, new_words))
      and is_renumbered(text, new_words, numbers, context)
    :existing(address) => in_force.has(address)
      and edited_words(in_force.words_at(address), edits_of(address, instructions))
        is some(new_words)
      and is_renumbered(text, new_words, numbers, context)
  }
}

// A clause's words after its edits, or none if those have to be rejected.
spec fn edited_words(text: Text, edits: [Instruction]) -> Text? {
  if edits.size == 0 { return text }
  if edits.size == 1 and edits[0].action is :reword(_, new_words) { return new_words }
  if edits.any(each => each.action is not :replace(_, _, _)) { return none }
  if wording.replace_all(text, edits.map(each => as_replacement(each))) returns amended {
    amended
  } else {
    none
  }
}

spec fn as_replacement(instruction: Instruction) -> Replacement {
  match instruction.action {
    :replace(_, quoted, new_words) => Replacement { line: instruction.line, quoted, new_words }
    else => Replacement { line: instruction.line, quoted: "", new_words: "" }
  }
}

// The instructions that change the words at an address.
spec fn edits_of(address: Address, instructions: [Instruction]) -> [Instruction] {
  instructions.filter(each => each.action is :reword(a, _) | :replace(a, _, _) and a == address)
}

// Maps each old address and each label to the address that its clause or part will have.
fn new_numbers(sources: Map<Address, Source>, instructions: [Instruction]) -> Map<Text, Address> {
  claim if succeeds { are_new_numbers(result, sources, instructions) }

  var numbers = Map<Text, Address>()
  for address, origin in sources {
    match origin {
      :existing(old_address) => numbers[old_address.text()] = address
      :inserted(index) => if instructions[index].action is :insert(some(label), _, _) {
        if numbers.has(label) {
          fail Rejection {
            line: instructions[index].line,
            message: "another new clause is also called {label}",
          }
        }

        numbers[label] = address
      }
    }
  }

  numbers
}

// Returns the line that strikes each clause or part, by its name.
fn strike_lines(in_force: Proposal, instructions: [Instruction]) -> Map<Text, Int> {
  moved = order.moved_addresses(instructions)
  var lines = Map<Text, Int>()
  for instruction in instructions {
    :strike(address) = instruction.action else continue
    lines[address.text()] = instruction.line
    for part in in_force.parts_of(address) {
      if not moved.has(part) { lines[part.text()] = instruction.line }
    }
  }

  lines
}

// Groups the instructions that change existing words.
fn edits_by_address(
  instructions: [Instruction],
  strikes: Map<Text, Int>,
) -> Map<Address, List<Instruction>> {
  claim if succeeds {
    every address: Address {
      (result.get(address) else []) == edits_of(address, instructions)
    }
  }

  claim if succeeds {
    every each in instructions {
      if each.action is :reword(address, _) | :replace(address, _, _) {
        not strikes.has(address.text())
      }
    }
  }

  var edits = Map<Address, List<Instruction>>()
  for instruction in instructions {
    :reword(address, _) | :replace(address, _, _) = instruction.action else continue
    if strikes.has(address.text()) {
      fail Rejection {
        line: instruction.line,
        message: "this amendment also strikes clause {address}",
      }
    }

    edits.get_or_insert(address, []).push(instruction)
  }

  edits
}

fn edited(in_force: Proposal, address: Address, edits: [Instruction]) -> Worded {
  claim if succeeds {
    edited_words(in_force.words_at(address), edits) == result.text
  }

  claim if succeeds {
    every each in edits {
      if each.action is :replace(_, quoted, _) {
        is_unambiguous(quoted, in_force.words_at(address))
      }
    }
  }

  text = in_force.words_at(address)
  first = edits.first() else return Worded { text, line: none, description: "clause {address}" }
  description = "the new wording of clause {address}"
  if first.action is :reword(_, new_words) and edits.size == 1 {
    return Worded { text: new_words, line: first.line, description }
  }

  replacements = edits.map(instruction => {
    line = instruction.line
    :replace(_, quoted, new_words) = instruction.action else fail Rejection {
      line,
      message: "another instruction also changes clause {address}'s words",
    }

    Replacement { line, quoted, new_words }
  })

  amended = wording.replace_all(text, replacements)
  if amended.is_empty() {
    problem = if in_force.has_parts(address) { "no opening" } else { "no words; strike it" }
    fail Rejection { line: first.line, message: "clause {address} would have {problem}" }
  }

  Worded { text: amended, line: first.line, description }
}

fn inserted(instruction: Instruction) -> Worded {
  :insert(_, place, text) = instruction.action else panic("only an insertion makes a new clause")
  description = if place.is_for_part() { "the new part" } else { "the new clause" }
  Worded { text, line: instruction.line, description }
}

// What became of each name that a reference may have: its new address, or the line that struck it.
data Targets { numbers: Map<Text, Address>, strikes: Map<Text, Int>, context: Context }

// Returns the text with its references in the new numbering.
fn Targets.follow(self, worded: Worded) -> Text {
  claim if succeeds { is_renumbered(result, worded.text, @numbers, @context) }

  numbering.renumber_text(worded.text, @numbers, @context) catch e {
    message = match e {
      references.Unclear(unclear) => unclear.message()
      numbering.Dangling(dangling) => {
        citation = "{worded.description} refers to clause {dangling.name}"
        if @strikes.get(dangling.name) is some(line) {
          fail Rejection { line, message: "{citation}, which this strikes" }
        }

        "{citation}, which doesn't exist"
      }
    }

    line = worded.line else panic("the references in force were checked when they were written")
    fail Rejection { line, message }
  }
}
