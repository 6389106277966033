// Applies one amendment to the text in force.
import ./addressing { Address }
import ./aiming
import ./amendment { Instruction }
import ./coverage { Changes, are_intact, untouched_ranges }
import ./editing { PendingText, edited_words, edits_of, is_unambiguous }
import ./lettering
import ./numbering { is_renumbered }
import ./order { Group, Source, source_at }
import ./proposal { Clause, Origins, Proposal, are_origins }
import ./references/context { Context }
import ./references/ranges { ranges_in, run_forward }
import ./renaming { Targets, are_new_numbers, context_of }

// `old_addresses` has the address that each clause and part had before, unless it's new.
// `new_numbers` has what a reference to each old address or label became.
pub data Revision { proposal: Proposal, old_addresses: Origins, new_numbers: Map<Text, Address> }

// `added_parts` are those in force that came from earlier amendments.
pub fn apply(
  in_force: Proposal,
  instructions: [Instruction],
  added_parts: [Address] = [],
) -> Revision {
  claim if succeeds {
    order.arrange(in_force, instructions) returns groups and has_groups(result, groups)
  }

  claim if succeeds { are_origins(result.old_addresses, result.proposal, in_force) }
  claim if succeeds { keeps_parts(result.old_addresses, in_force, instructions) }

  // A reference to a clause or a part of the text in force points at that very one afterward.
  claim if succeeds {
    every cited: Address {
      if result.new_numbers.get(cited.text()) is some(address) {
        result.old_addresses.get(address) == cited
      }
    }
  }

  claim if succeeds {
    are_new_numbers(
      result.new_numbers,
      order.by_address(order.arrange(in_force, instructions)),
      instructions,
    )
  }

  // Each opening and part has the words that the instructions give it, and then only its references
  // change.
  claim if succeeds {
    aiming.aim_all(in_force, instructions) returns aimed
      and every address, origin in order.by_address(order.arrange(in_force, instructions)) {
        is_amended(
          result.proposal.words_at(address),
          origin,
          in_force,
          aimed,
          result.new_numbers,
          context_of(in_force, instructions, added_parts),
        )
      }
  }

  claim if succeeds {
    result.proposal.heading.size == in_force.heading.size and every at, text in in_force.heading {
      is_renumbered(
        result.proposal.heading[at],
        text,
        result.new_numbers,
        context_of(in_force, instructions, added_parts),
      )
    }
  }

  // An amendment is accepted only if each quotation occurs exactly once in the opening or the part
  // that it's aimed at, as that stood.
  claim if succeeds {
    aiming.aim_all(in_force, instructions) returns aimed and every each in aimed {
      if each.action is :replace(address, quoted, _) {
        is_unambiguous(quoted, in_force.words_at(address))
      }
    }
  }

  // A range covers the very clauses that it did, unless the amendment writes it again.
  claim if succeeds {
    aiming.aim_all(in_force, instructions) returns aimed
      and every address, kept in result.old_addresses {
        are_intact(
          untouched_ranges(in_force.words_at(kept), edits_of(kept, aimed)),
          ranges_in(result.proposal.words_at(address)),
          result.old_addresses,
        )
      }
  }

  claim if succeeds {
    every at, text in in_force.heading {
      are_intact(ranges_in(text), ranges_in(result.proposal.heading[at]), result.old_addresses)
    }
  }

  claim if succeeds {
    every address: Address {
      if result.proposal.has(address) { run_forward(ranges_in(result.proposal.words_at(address))) }
    }
  }

  groups = order.arrange(in_force, instructions)
  sources = order.by_address(groups)
  targets = Targets {
    numbers: renaming.new_numbers(sources, instructions),
    strikes: renaming.strike_lines(in_force, instructions),
    context: context_of(in_force, instructions, added_parts),
  }

  aimed = aiming.aim_all(in_force, instructions)
  edits = editing.edits_by_address(aimed, targets.strikes)

  var amended = Map<Address, Text>()
  for address, origin in sources {
    invariant every done, its_source in sources {
      _rest.has(done)
        or (amended.get(done) is some(text)
          and is_amended(text, its_source, in_force, aimed, targets.numbers, targets.context))
    }

    invariant every done, its_source in sources {
      if not _rest.has(done) and its_source is :existing(kept) {
        every each in aimed {
          if each.action is :replace(quoted_at, quoted, _) and quoted_at == kept {
            is_unambiguous(quoted, in_force.words_at(kept))
          }
        }
      }
    }

    pending = match origin {
      :existing(kept) => editing.edited(in_force, kept, edits.get(kept) else [])
      :inserted(index) => editing.inserted(aimed[index])
    }

    amended[address] = targets.follow(pending)
  }

  // What's quoted exists and isn't struck, so the loop has come to it.
  prove every each in aimed {
    if each.action is :replace(address, _, _) {
      order.remains(:existing(address), in_force, instructions)
    }
  }

  proof addressing.names_differ()

  heading = in_force.heading.map(text => targets.follow(PendingText {
    text,
    line: none,
    description: "the heading",
  }))

  revised = Revision {
    proposal: Proposal { heading, clauses: clauses_of(groups, amended) },
    old_addresses: old_addresses(sources),
    new_numbers: targets.numbers,
  }

  proof arranging_keeps_parts(groups, revised, in_force, instructions)
  changes = Changes { instructions, sources, edits }
  coverage.check_ranges(in_force, revised.proposal, revised.old_addresses, changes)
  revised
}

// Each clause and part is still there unless it's struck, and a part that no instruction moves is
// still in its own clause.
spec fn keeps_parts(origins: Origins, in_force: Proposal, instructions: [Instruction]) -> Bool {
  (every kept: Address {
    (in_force.has(kept) and not order.is_removed(kept, instructions))
      == any address: Address { origins.get(address) == kept }
  })
    and every address, kept in origins {
      order.is_moved(kept, instructions) or origins.get(address.whole()) == kept.whole()
    }
}

// Whether the revision has just the clauses and parts that the groups do.
spec fn has_groups(revised: Revision, groups: [Group]) -> Bool {
  every address: Address {
    revised.proposal.has(address) == (source_at(groups, address) is not none)
      and revised.old_addresses.get(address) == old_address(source_at(groups, address))
  }
}

proof fn arranging_keeps_parts(
  groups: [Group],
  revised: Revision,
  in_force: Proposal,
  instructions: [Instruction],
) {
  require order.has_clear_addresses(in_force, instructions) and has_groups(revised, groups)
  require order.is_rightly_held(groups, in_force, instructions)
  require order.loses_nothing(groups, in_force, instructions) and order.repeats_nothing(groups)
  claim are_origins(revised.old_addresses, revised.proposal, in_force)
  claim keeps_parts(revised.old_addresses, in_force, instructions)

  prove every kept: Address {
    order.remains(:existing(kept), in_force, instructions)
      == (in_force.has(kept) and not order.is_removed(kept, instructions))
  }
}

// Returns clauses that have as many parts as the groups, and these words.
fn clauses_of(groups: [Group], texts: Map<Address, Text>) -> List<Clause> {
  proved require every group in groups { group.parts.size <= lettering.max_parts }
  claim result.size == groups.size
  claim every index, clause in result {
    clause.opening == texts.get(Address { clause: index + 1 })
      and clause.parts.size == groups[index].parts.size
      and every at, part in clause.parts {
        part == texts.get(Address { clause: index + 1, part: at + 1 })
      }
  }

  List.filled_by(groups.size, index => Clause {
    opening: texts[Address { clause: index + 1 }],
    parts: List.filled_by(
      groups[index].parts.size,
      at => texts[Address { clause: index + 1, part: at + 1 }],
    ),
  })
}

spec fn old_address(origin: Source?) -> Address? {
  if origin is some(:existing(address)) { address } else { none }
}

fn old_addresses(sources: Map<Address, Source>) -> Origins {
  claim every address: Address { result.get(address) == old_address(sources.get(address)) }

  var addresses = Origins()
  for address, origin in sources {
    if origin is :existing(kept) { addresses[address] = kept }
  }

  addresses
}

// Whether `text` is what the opening or part from `origin` should say after the amendment.
spec fn is_amended(
  text: Str,
  origin: Source,
  in_force: Proposal,
  instructions: [Instruction],
  numbers: Map<Text, Address>,
  context: Context,
) -> Bool {
  match origin {
    :inserted(index) => instructions.get(index)?.action is some(:insert(_, _, new_words))
      and is_renumbered(text, new_words, numbers, context)
    :existing(address) => in_force.has(address)
      and edited_words(in_force.words_at(address), edits_of(address, instructions))
        is some(new_words)
      and is_renumbered(text, new_words, numbers, context)
  }
}
