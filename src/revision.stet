// Applies one amendment to the text in force.
import ./addressing { Address }
import ./aiming
import ./amendment { Instruction }
import ./coverage { Changes, are_intact, untouched_ranges }
import ./lettering
import ./numbering { is_renumbered }
import ./order { Group, Source, source_at }
import ./proposal { Clause, Origins, Proposal, are_origins }
import ./references/context { Context }
import ./references/doubts { Unclear }
import ./references/ranges { ranges_in, run_forward }
import ./replacing { Replacement }
import ./source { Rejection }
import ./words

// `old_addresses` has the address that each clause and part had before, unless it's new.
// `new_numbers` has what a reference to each old address or label became.
pub data Revision { proposal: Proposal, old_addresses: Origins, new_numbers: Map<Text, Address> }

// An opening or a part with its new words, but with references that still use the old numbers.
// `line` is that of the first instruction that wrote any of its words.
data PendingText { text: Text, line: Int?, description: Text }

// `added_parts` are those in force that came from earlier amendments.
pub fn apply(
  in_force: Proposal,
  instructions: [Instruction],
  added_parts: [Address] = [],
) -> Revision {
  claim if succeeds {
    order.arrange(in_force, instructions) returns groups and has_groups(result, groups)
  }

  claim if succeeds { are_origins(result.old_addresses, result.proposal, in_force) }
  claim if succeeds { keeps_parts(result.old_addresses, in_force, instructions) }

  // A reference to a clause or a part of the text in force points at that very one afterward.
  claim if succeeds {
    every cited: Address {
      if result.new_numbers.get(cited.text()) is some(address) {
        result.old_addresses.get(address) == cited
      }
    }
  }

  claim if succeeds {
    are_new_numbers(
      result.new_numbers,
      order.by_address(order.arrange(in_force, instructions)),
      instructions,
    )
  }

  // Each opening and part has the words that the instructions give it, and then only its references
  // change.
  claim if succeeds {
    aiming.aim_all(in_force, instructions) returns aimed
      and every address, origin in order.by_address(order.arrange(in_force, instructions)) {
        is_amended(
          result.proposal.words_at(address),
          origin,
          in_force,
          aimed,
          result.new_numbers,
          context_of(in_force, instructions, added_parts),
        )
      }
  }

  claim if succeeds {
    result.proposal.heading.size == in_force.heading.size and every at, text in in_force.heading {
      is_renumbered(
        result.proposal.heading[at],
        text,
        result.new_numbers,
        context_of(in_force, instructions, added_parts),
      )
    }
  }

  // An amendment is accepted only if each quotation occurs exactly once in the opening or the part
  // that it's aimed at, as that stood.
  claim if succeeds {
    aiming.aim_all(in_force, instructions) returns aimed and every each in aimed {
      if each.action is :replace(address, quoted, _) {
        is_unambiguous(quoted, in_force.words_at(address))
      }
    }
  }

  // A range covers the very clauses that it did, unless the amendment writes it again.
  claim if succeeds {
    aiming.aim_all(in_force, instructions) returns aimed
      and every address, kept in result.old_addresses {
        are_intact(
          untouched_ranges(in_force.words_at(kept), edits_of(kept, aimed)),
          ranges_in(result.proposal.words_at(address)),
          result.old_addresses,
        )
      }
  }

  claim if succeeds {
    every at, text in in_force.heading {
      are_intact(ranges_in(text), ranges_in(result.proposal.heading[at]), result.old_addresses)
    }
  }

  claim if succeeds {
    every address: Address {
      if result.proposal.has(address) { run_forward(ranges_in(result.proposal.words_at(address))) }
    }
  }

  groups = order.arrange(in_force, instructions)
  sources = order.by_address(groups)
  targets = Targets {
    numbers: new_numbers(sources, instructions),
    strikes: strike_lines(in_force, instructions),
    context: context_of(in_force, instructions, added_parts),
  }

  aimed = aiming.aim_all(in_force, instructions)
  edits = edits_by_address(aimed, targets.strikes)

  var amended = Map<Address, Text>()
  for address, origin in sources {
    invariant every done, its_source in sources {
      _rest.has(done)
        or (amended.get(done) is some(text)
          and is_amended(text, its_source, in_force, aimed, targets.numbers, targets.context))
    }

    invariant every done, its_source in sources {
      if not _rest.has(done) and its_source is :existing(kept) {
        every each in aimed {
          if each.action is :replace(quoted_at, quoted, _) and quoted_at == kept {
            is_unambiguous(quoted, in_force.words_at(kept))
          }
        }
      }
    }

    pending = match origin {
      :existing(kept) => edited(in_force, kept, edits.get(kept) else [])
      :inserted(index) => inserted(aimed[index])
    }

    amended[address] = targets.follow(pending)
  }

  // What's quoted exists and isn't struck, so the loop has come to it.
  prove every each in aimed {
    if each.action is :replace(address, _, _) {
      order.remains(:existing(address), in_force, instructions)
    }
  }

  proof addressing.names_differ()

  heading = in_force.heading.map(text => targets.follow(PendingText {
    text,
    line: none,
    description: "the heading",
  }))

  revised = Revision {
    proposal: Proposal { heading, clauses: clauses_of(groups, amended) },
    old_addresses: old_addresses(sources),
    new_numbers: targets.numbers,
  }

  proof arranging_keeps_parts(groups, revised, in_force, instructions)
  changes = Changes { instructions, sources, edits }
  coverage.check_ranges(in_force, revised.proposal, revised.old_addresses, changes)
  revised
}

// Each clause and part is still there unless it's struck, and a part that no instruction moves is
// still in its own clause.
spec fn keeps_parts(origins: Origins, in_force: Proposal, instructions: [Instruction]) -> Bool {
  (every kept: Address {
    (in_force.has(kept) and not order.is_removed(kept, instructions))
      == any address: Address { origins.get(address) == kept }
  })
    and every address, kept in origins {
      order.is_moved(kept, instructions) or origins.get(address.whole()) == kept.whole()
    }
}

// Whether the revision has just the clauses and parts that the groups do.
spec fn has_groups(revised: Revision, groups: [Group]) -> Bool {
  every address: Address {
    revised.proposal.has(address) == (source_at(groups, address) is not none)
      and revised.old_addresses.get(address) == old_address(source_at(groups, address))
  }
}

proof fn arranging_keeps_parts(
  groups: [Group],
  revised: Revision,
  in_force: Proposal,
  instructions: [Instruction],
) {
  require order.has_clear_addresses(in_force, instructions) and has_groups(revised, groups)
  require order.is_rightly_held(groups, in_force, instructions)
  require order.loses_nothing(groups, in_force, instructions) and order.repeats_nothing(groups)
  claim are_origins(revised.old_addresses, revised.proposal, in_force)
  claim keeps_parts(revised.old_addresses, in_force, instructions)

  prove every kept: Address {
    order.remains(:existing(kept), in_force, instructions)
      == (in_force.has(kept) and not order.is_removed(kept, instructions))
  }
}

fn context_of(in_force: Proposal, instructions: [Instruction], added_parts: [Address]) -> Context {
  var new_parts = Set.of(added_parts.map(address => address.text()))
  for instruction in instructions {
    if instruction.action is :insert(some(label), place, _) and place.is_for_part() {
      new_parts.add(label)
    }
  }

  Context { own_title: in_force.own_title(), new_parts }
}

// Returns clauses that have as many parts as the groups, and these words.
fn clauses_of(groups: [Group], texts: Map<Address, Text>) -> List<Clause> {
  proved require every group in groups { group.parts.size <= lettering.max_parts }
  claim result.size == groups.size
  claim every index, clause in result {
    clause.opening == texts.get(Address { clause: index + 1 })
      and clause.parts.size == groups[index].parts.size
      and every at, part in clause.parts {
        part == texts.get(Address { clause: index + 1, part: at + 1 })
      }
  }

  List.filled_by(groups.size, index => Clause {
    opening: texts[Address { clause: index + 1 }],
    parts: List.filled_by(
      groups[index].parts.size,
      at => texts[Address { clause: index + 1, part: at + 1 }],
    ),
  })
}

spec fn old_address(origin: Source?) -> Address? {
  if origin is some(:existing(address)) { address } else { none }
}

fn old_addresses(sources: Map<Address, Source>) -> Origins {
  claim every address: Address { result.get(address) == old_address(sources.get(address)) }

  var addresses = Origins()
  for address, origin in sources {
    if origin is :existing(kept) { addresses[address] = kept }
  }

  addresses
}

spec fn is_unambiguous(quoted: Str, text: Str) -> Bool {
  words.locate(words.tokens(text), words.tokens(quoted)) is :once(_)
}

// Whether `name` is the old address or the label of what comes from `origin`.
spec fn is_called(name: Str, origin: Source, instructions: [Instruction]) -> Bool {
  match origin {
    :existing(address) => name == address.text()
    :inserted(index) => index < instructions.size
      and instructions[index].action is :insert(some(label), _, _)
      and label == name
  }
}

// Whether each name leads to the clause or part that has it, and no other name is listed.
spec fn are_new_numbers(
  numbers: Map<Text, Address>,
  sources: Map<Address, Source>,
  instructions: [Instruction],
) -> Bool {
  (every name, address in numbers {
    sources.get(address) is some(origin) and is_called(name, origin, instructions)
  })
    and every address, origin in sources {
      every name: Text {
        if is_called(name, origin, instructions) { numbers.get(name) == address }
      }
    }
}

// Whether `text` is what the opening or part from `origin` should say after the amendment.
spec fn is_amended(
  text: Str,
  origin: Source,
  in_force: Proposal,
  instructions: [Instruction],
  numbers: Map<Text, Address>,
  context: Context,
) -> Bool {
  match origin {
    :inserted(index) => instructions.get(index)?.action is some(:insert(_, _, new_words))
      and is_renumbered(text, new_words, numbers, context)
    :existing(address) => in_force.has(address)
      and edited_words(in_force.words_at(address), edits_of(address, instructions))
        is some(new_words)
      and is_renumbered(text, new_words, numbers, context)
  }
}

// A clause's words after its edits, or none if those have to be rejected.
spec fn edited_words(text: Text, edits: [Instruction]) -> Text? {
  if edits.size == 0 { return text }
  if edits.size == 1 and edits[0].action is :reword(_, new_words) { return new_words }
  if edits.any(each => each.action is not :replace(_, _, _)) { return none }
  if replacing.replace_all(text, edits.map(each => as_replacement(each))) returns amended {
    amended
  } else {
    none
  }
}

spec fn as_replacement(instruction: Instruction) -> Replacement {
  match instruction.action {
    :replace(_, quoted, new_words) => Replacement { line: instruction.line, quoted, new_words }
    else => Replacement { line: instruction.line, quoted: "", new_words: "" }
  }
}

// The instructions that change the words at an address.
spec fn edits_of(address: Address, instructions: [Instruction]) -> [Instruction] {
  instructions.filter(each => each.action is :reword(a, _) | :replace(a, _, _) and a == address)
}

// Maps each old address and each label to the address that its clause or part will have.
fn new_numbers(sources: Map<Address, Source>, instructions: [Instruction]) -> Map<Text, Address> {
  proved require every a, first in sources {
    every b, second in sources { a == b or first != second }
  }

  claim if succeeds { are_new_numbers(result, sources, instructions) }

  proof addressing.names_differ()
  var numbers = Map<Text, Address>()
  for address, origin in sources {
    invariant every name, at in numbers {
      not _rest.has(at)
        and sources.get(at) is some(its_source)
        and is_called(name, its_source, instructions)
    }

    invariant every at, its_source in sources {
      every name: Text {
        if not _rest.has(at) and is_called(name, its_source, instructions) {
          numbers.get(name) == at
        }
      }
    }

    match origin {
      :existing(kept) => numbers[kept.text()] = address
      :inserted(index) => if instructions[index].action is :insert(some(label), _, _) {
        if numbers.has(label) {
          fail Rejection {
            line: instructions[index].line,
            message: "another new clause is also called {label}",
          }
        }

        numbers[label] = address
      }
    }
  }

  numbers
}

// Returns the line that strikes each clause or part, by its name.
fn strike_lines(in_force: Proposal, instructions: [Instruction]) -> Map<Text, Int> {
  claim every address: Address {
    if in_force.has(address) and order.is_removed(address, instructions) {
      result.has(address.text())
    }
  }

  moved = order.moved_addresses(instructions)
  var lines = Map<Text, Int>()
  for index, instruction in instructions {
    invariant every other: Address {
      if order.is_struck(other, instructions[..index])
          or (in_force.has(other)
            and not moved.has(other)
            and order.is_struck(other.whole(), instructions[..index])) {
        lines.has(other.text())
      }
    }

    :strike(address) = instruction.action else continue
    lines[address.text()] = instruction.line
    spec before = lines
    parts = in_force.parts_of(address)
    for at, part in parts {
      invariant every name, _ in before { lines.has(name) }
      invariant every done in parts[..at] { moved.has(done) or lines.has(done.text()) }

      if not moved.has(part) { lines[part.text()] = instruction.line }
    }
  }

  lines
}

// Groups the instructions that change existing words.
fn edits_by_address(
  instructions: [Instruction],
  strikes: Map<Text, Int>,
) -> Map<Address, List<Instruction>> {
  claim if succeeds {
    every address: Address {
      (result.get(address) else []) == edits_of(address, instructions)
    }
  }

  claim if succeeds {
    every each in instructions {
      if each.action is :reword(address, _) | :replace(address, _, _) {
        not strikes.has(address.text())
      }
    }
  }

  var edits = Map<Address, List<Instruction>>()
  for instruction in instructions {
    :reword(address, _) | :replace(address, _, _) = instruction.action else continue
    if strikes.has(address.text()) {
      fail Rejection {
        line: instruction.line,
        message: "this amendment also strikes clause {address}",
      }
    }

    edits.get_or_insert(address, []).push(instruction)
  }

  edits
}

fn edited(in_force: Proposal, address: Address, edits: [Instruction]) -> PendingText {
  claim if succeeds {
    edited_words(in_force.words_at(address), edits) == result.text
  }

  claim if succeeds {
    every each in edits {
      if each.action is :replace(_, quoted, _) {
        is_unambiguous(quoted, in_force.words_at(address))
      }
    }
  }

  text = in_force.words_at(address)
  first = edits.first()
    else return PendingText { text, line: none, description: "clause {address}" }
  description = "the new wording of clause {address}"
  if first.action is :reword(_, new_words) and edits.size == 1 {
    return PendingText { text: new_words, line: first.line, description }
  }

  replacements = edits.map(instruction => {
    line = instruction.line
    :replace(_, quoted, new_words) = instruction.action else fail Rejection {
      line,
      message: "another instruction also changes clause {address}'s words",
    }

    Replacement { line, quoted, new_words }
  })

  amended = replacing.replace_all(text, replacements)
  if amended.is_empty() {
    problem = if in_force.has_parts(address) { "no opening" } else { "no words; strike it" }
    fail Rejection { line: first.line, message: "clause {address} would have {problem}" }
  }

  PendingText { text: amended, line: first.line, description }
}

fn inserted(instruction: Instruction) -> PendingText {
  :insert(_, place, text) = instruction.action else panic("only an insertion makes a new clause")
  description = if place.is_for_part() { "the new part" } else { "the new clause" }
  PendingText { text, line: instruction.line, description }
}

// What became of each name that a reference may have: its new address, or the line that struck it.
data Targets { numbers: Map<Text, Address>, strikes: Map<Text, Int>, context: Context }

// Returns the text with its references in the new numbering.
fn Targets.follow(self, pending: PendingText) -> Text {
  claim if succeeds { is_renumbered(result, pending.text, @numbers, @context) }

  numbering.renumber_text(pending.text, @numbers, @context) catch e {
    message = match e {
      Unclear(unclear) => unclear.message()
      numbering.Dangling(dangling) => {
        citation = "{pending.description} refers to clause {dangling.name}"
        if @strikes.get(dangling.name) is some(line) {
          fail Rejection { line, message: "{citation}, which this strikes" }
        }

        "{citation}, which doesn't exist"
      }
    }

    line = pending.line else panic("the references in force were checked when they were written")
    fail Rejection { line, message }
  }
}
