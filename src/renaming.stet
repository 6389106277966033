// Works out what an amendment does to each name that a reference may have, and follows references
// there.
import ./addressing { Address }
import ./amendment { Instruction }
import ./editing { PendingText }
import ./numbering { is_renumbered }
import ./order { Source }
import ./proposal { Proposal }
import ./references/context { Context }
import ./references/doubts { Unclear }
import ./source { Rejection }

// What became of each name that a reference may have: its new address, or the line that struck it.
pub data Targets { numbers: Map<Text, Address>, strikes: Map<Text, Int>, context: Context }

// Returns the text with its references in the new numbering.
pub fn Targets.follow(self, pending: PendingText) -> Text {
  claim if succeeds { is_renumbered(result, pending.text, @numbers, @context) }

  numbering.renumber_text(pending.text, @numbers, @context) catch e {
    message = match e {
      Unclear(unclear) => unclear.message()
      numbering.Dangling(dangling) => {
        citation = "{pending.description} refers to clause {dangling.name}"
        if @strikes.get(dangling.name) is some(line) {
          fail Rejection { line, message: "{citation}, which this strikes" }
        }

        "{citation}, which doesn't exist"
      }
    }

    line = pending.line else panic("the references in force were checked when they were written")
    fail Rejection { line, message }
  }
}

// Maps each old address and each label to the address that its clause or part will have.
pub fn new_numbers(
  sources: Map<Address, Source>,
  instructions: [Instruction],
) -> Map<Text, Address> {
  proved require every a, first in sources {
    every b, second in sources { a == b or first != second }
  }

  claim if succeeds { are_new_numbers(result, sources, instructions) }

  proof addressing.names_differ()
  var numbers = Map<Text, Address>()
  for address, origin in sources {
    invariant every name, at in numbers {
      not _rest.has(at)
        and sources.get(at) is some(its_source)
        and is_called(name, its_source, instructions)
    }

    invariant every at, its_source in sources {
      every name: Text {
        if not _rest.has(at) and is_called(name, its_source, instructions) {
          numbers.get(name) == at
        }
      }
    }

    match origin {
      :existing(kept) => numbers[kept.text()] = address
      :inserted(index) => if instructions[index].action is :insert(some(label), _, _) {
        if numbers.has(label) {
          fail Rejection {
            line: instructions[index].line,
            message: "another new clause is also called {label}",
          }
        }

        numbers[label] = address
      }
    }
  }

  numbers
}

// Whether each name leads to the clause or part that has it, and no other name is listed.
pub spec fn are_new_numbers(
  numbers: Map<Text, Address>,
  sources: Map<Address, Source>,
  instructions: [Instruction],
) -> Bool {
  (every name, address in numbers {
    sources.get(address) is some(origin) and is_called(name, origin, instructions)
  })
    and every address, origin in sources {
      every name: Text {
        if is_called(name, origin, instructions) { numbers.get(name) == address }
      }
    }
}

// Whether `name` is the old address or the label of what comes from `origin`.
spec fn is_called(name: Str, origin: Source, instructions: [Instruction]) -> Bool {
  match origin {
    :existing(address) => name == address.text()
    :inserted(index) => index < instructions.size
      and instructions[index].action is :insert(some(label), _, _)
      and label == name
  }
}

// Returns the line that strikes each clause or part, by its name.
pub fn strike_lines(in_force: Proposal, instructions: [Instruction]) -> Map<Text, Int> {
  claim every address: Address {
    if in_force.has(address) and order.is_removed(address, instructions) {
      result.has(address.text())
    }
  }

  moved = order.moved_addresses(instructions)
  var lines = Map<Text, Int>()
  for index, instruction in instructions {
    invariant every other: Address {
      if order.is_struck(other, instructions[..index])
          or (in_force.has(other)
            and not moved.has(other)
            and order.is_struck(other.whole(), instructions[..index])) {
        lines.has(other.text())
      }
    }

    :strike(address) = instruction.action else continue
    lines[address.text()] = instruction.line
    spec before = lines
    parts = in_force.parts_of(address)
    for at, part in parts {
      invariant every name, _ in before { lines.has(name) }
      invariant every done in parts[..at] { moved.has(done) or lines.has(done.text()) }

      if not moved.has(part) { lines[part.text()] = instruction.line }
    }
  }

  lines
}

pub fn context_of(
  in_force: Proposal,
  instructions: [Instruction],
  added_parts: [Address],
) -> Context {
  var new_parts = Set.of(added_parts.map(address => address.text()))
  for instruction in instructions {
    if instruction.action is :insert(some(label), place, _) and place.is_for_part() {
      new_parts.add(label)
    }
  }

  Context { own_title: in_force.own_title(), new_parts }
}
