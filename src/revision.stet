// Applies one amendment to the text in force. The terms that its claims use are in
// revision_claims.stet.
part revision_claims

import ./addressing { Address }
import ./aiming
import ./amendment { Instruction }
import ./coverage { Changes, are_intact, untouched_ranges }
import ./editing { edited_words, edits_of, is_unambiguous }
import ./lettering
import ./numbering { is_renumbered }
import ./order { Group, Source, source_at }
import ./proposal { Clause, Origins, Proposal, are_origins }
import ./references/context { Context }
import ./references/ranges { ranges_in, run_forward }
import ./renaming { Targets, are_new_numbers, context_of }

// `old_addresses` has the address that each clause and part had before, unless it's new.
// `new_numbers` has what a reference to each old address or label became.
pub data Revision { proposal: Proposal, old_addresses: Origins, new_numbers: Map<Text, Address> }

// `added_parts` are the parts in force that came from earlier amendments, which only the caller can
// know. The combined amendment has to call each by a label, so a reference to one is refused if it
// couldn't be written that way, as in "clause 2(b)-based".
pub fn apply(
  in_force: Proposal,
  instructions: [Instruction],
  added_parts: [Address] = [],
) -> Revision {
  claim if succeeds { is_arranged(result, in_force, instructions) }
  claim if succeeds { are_origins(result.old_addresses, result.proposal, in_force) }
  claim if succeeds { keeps_parts(result.old_addresses, in_force, instructions) }
  claim if succeeds { references_keep_targets(result) }
  claim if succeeds { has_new_numbers(result, in_force, instructions) }
  claim if succeeds {
    has_amended_words(result, in_force, instructions, added_parts)
  }

  claim if succeeds {
    has_renumbered_heading(result, in_force, instructions, added_parts)
  }

  claim if succeeds { has_clear_quotations(in_force, instructions) }
  claim if succeeds { keeps_ranges(result, in_force, instructions) }
  claim if succeeds { keeps_heading_ranges(result, in_force) }
  claim if succeeds { has_forward_ranges(result.proposal) }

  // The order comes first, since references in any words need the new numbers.
  groups = order.arrange(in_force, instructions)
  sources = order.by_address(groups)
  targets = Targets {
    numbers: renaming.new_numbers(sources, instructions),
    strikes: renaming.strike_lines(in_force, instructions),
    context: context_of(in_force, instructions, added_parts),
  }

  aimed = aiming.aim_all(in_force, instructions)
  edits = editing.edits_by_address(aimed, targets.strikes)
  texts = amended_texts(in_force, sources, aimed, edits, targets)
  heading = in_force.heading.map(text => targets.follow(editing.in_heading(text)))
  revised = Revision {
    proposal: Proposal { heading, clauses: clauses_of(groups, texts) },
    old_addresses: old_addresses(sources),
    new_numbers: targets.numbers,
  }

  // What's quoted exists and isn't struck, so it's among the sources.
  prove every each in aimed {
    if each.action is :replace(address, _, _) {
      order.remains(:existing(address), in_force, instructions)
    }
  }

  proof addressing.names_differ()
  proof arranging_keeps_parts(groups, revised, in_force, instructions)

  changes = Changes { instructions, sources, edits }
  coverage.check_ranges(in_force, revised.proposal, revised.old_addresses, changes)
  revised
}

// Returns the words of each opening and part, under its new address and with its references
// renumbered.
fn amended_texts(
  in_force: Proposal,
  sources: Map<Address, Source>,
  aimed: [Instruction],
  edits: Map<Address, List<Instruction>>,
  targets: Targets,
) -> Map<Address, Text> {
  proved require every address: Address { (edits.get(address) else []) == edits_of(address, aimed) }
  claim if succeeds {
    every address, origin in sources {
      result.get(address) is some(text)
        and is_amended(text, origin, in_force, aimed, targets.numbers, targets.context)
    }
  }

  claim if succeeds {
    every _, origin in sources { is_clearly_quoted(origin, in_force, aimed) }
  }

  var texts = Map<Address, Text>()
  for address, origin in sources {
    invariant every done, its_source in sources {
      _rest.has(done)
        or (texts.get(done) is some(text)
          and is_amended(text, its_source, in_force, aimed, targets.numbers, targets.context))
    }

    invariant every done, its_source in sources {
      _rest.has(done) or is_clearly_quoted(its_source, in_force, aimed)
    }

    pending = match origin {
      :existing(kept) => editing.edited(in_force, kept, edits.get(kept) else [])
      :inserted(index) => editing.inserted(aimed[index])
    }

    texts[address] = targets.follow(pending)
  }

  texts
}

// Returns clauses that have as many parts as the groups, and these words.
fn clauses_of(groups: [Group], texts: Map<Address, Text>) -> List<Clause> {
  proved require every group in groups { group.parts.size <= lettering.max_parts }
  claim result.size == groups.size
  claim every index, clause in result {
    clause.opening == texts.get(Address { clause: index + 1 })
      and clause.parts.size == groups[index].parts.size
      and every at, part in clause.parts {
        part == texts.get(Address { clause: index + 1, part: at + 1 })
      }
  }

  List.filled_by(groups.size, index => Clause {
    opening: texts[Address { clause: index + 1 }],
    parts: List.filled_by(
      groups[index].parts.size,
      at => texts[Address { clause: index + 1, part: at + 1 }],
    ),
  })
}

fn old_addresses(sources: Map<Address, Source>) -> Origins {
  claim every address: Address { result.get(address) == old_address(sources.get(address)) }

  var addresses = Origins()
  for address, origin in sources {
    if origin is :existing(kept) { addresses[address] = kept }
  }

  addresses
}
