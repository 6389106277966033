// Applies one amendment to the text in force.
import ./amendment { Instruction }
import ./numbering
import ./order { Source }
import ./proposal { Proposal }
import ./references
import ./source { Rejection }
import ./wording { Replacement }

// `old_numbers` has the number that each clause had before the amendment, or none if it's new.
pub data Revision { proposal: Proposal, old_numbers: List<Int?> }

// A clause with its new words, but with references that still use the old numbers. `line` is that
// of the first instruction that wrote any of its words.
data Worded { text: Text, line: Int?, description: Text }

pub fn apply(in_force: Proposal, instructions: [Instruction]) -> Revision {
  sources = order.arrange(in_force.clauses.size, instructions)
  targets = Targets {
    numbers: new_numbers(sources, instructions),
    strikes: strike_lines(instructions),
  }

  edits = edits_by_clause(instructions, targets.strikes)

  clauses = sources.map(origin => {
    worded = match origin {
      :existing(clause) => edited(clause, in_force.clauses[clause - 1], edits.get(clause) else [])
      :inserted(index) => inserted(instructions[index])
    }

    targets.follow(worded)
  })

  heading = in_force.heading.map(text => targets.follow(Worded {
    text,
    line: none,
    description: "the heading",
  }))

  Revision {
    proposal: Proposal { heading, clauses },
    old_numbers: sources.map(origin => origin.old_number()),
  }
}

// Maps each old number and each label to the number that its clause will have.
fn new_numbers(sources: [Source], instructions: [Instruction]) -> Map<Text, Int> {
  var numbers = Map<Text, Int>()
  for position, origin in sources {
    match origin {
      :existing(clause) => numbers["{clause}"] = position + 1
      :inserted(index) => if instructions[index].action is :insert(some(label), _, _) {
        if numbers.has(label) {
          fail Rejection {
            line: instructions[index].line,
            message: "another new clause is also called {label}",
          }
        }

        numbers[label] = position + 1
      }
    }
  }

  numbers
}

fn strike_lines(instructions: [Instruction]) -> Map<Text, Int> {
  var lines = Map<Text, Int>()
  for instruction in instructions {
    if instruction.action is :strike(clause) { lines["{clause}"] = instruction.line }
  }

  lines
}

// Groups the instructions that change an existing clause's words.
fn edits_by_clause(
  instructions: [Instruction],
  strikes: Map<Text, Int>,
) -> Map<Int, List<Instruction>> {
  var edits = Map<Int, List<Instruction>>()
  for instruction in instructions {
    :reword(clause, _) | :replace(clause, _, _) = instruction.action else continue
    if strikes.has("{clause}") {
      fail Rejection {
        line: instruction.line,
        message: "this amendment also strikes clause {clause}",
      }
    }

    edits.get_or_insert(clause, []).push(instruction)
  }

  edits
}

fn edited(clause: Int, text: Str, edits: [Instruction]) -> Worded {
  first = edits.first() else return Worded { text, line: none, description: "clause {clause}" }
  description = "the new wording of clause {clause}"
  if first.action is :reword(_, new_words) and edits.size == 1 {
    return Worded { text: new_words, line: first.line, description }
  }

  replacements = edits.map(instruction => {
    line = instruction.line
    :replace(_, quoted, new_words) = instruction.action else fail Rejection {
      line,
      message: "another instruction also changes clause {clause}'s words",
    }

    Replacement { line, quoted, new_words }
  })

  amended = wording.replace_all(text, replacements)
  if amended.is_empty() {
    fail Rejection { line: first.line, message: "clause {clause} would have no words; strike it" }
  }

  Worded { text: amended, line: first.line, description }
}

fn inserted(instruction: Instruction) -> Worded {
  :insert(_, _, text) = instruction.action else panic("only an insertion makes a new clause")
  Worded { text, line: instruction.line, description: "the new clause" }
}

// What became of each clause that a reference may name: its new number, or the line that struck it.
data Targets { numbers: Map<Text, Int>, strikes: Map<Text, Int> }

// Returns the text with its references in the new numbering.
fn Targets.follow(self, worded: Worded) -> Text {
  numbering.renumber_text(worded.text, @numbers) catch e {
    message = match e {
      references.Unclear(unclear) => unclear.message()
      numbering.Dangling(dangling) => {
        citation = "{worded.description} refers to clause {dangling.name}"
        if @strikes.get(dangling.name) is some(line) {
          fail Rejection { line, message: "{citation}, which this strikes" }
        }

        "{citation}, which doesn't exist"
      }
    }

    line = worded.line else panic("the references in force were checked when they were written")
    fail Rejection { line, message }
  }
}
