// What `revision.apply` promises. None of this runs.
part of revision

spec fn is_arranged(revised: Revision, in_force: Proposal, instructions: [Instruction]) -> Bool {
  order.arrange(in_force, instructions) returns groups and has_groups(revised, groups)
}

// Whether the revision has just the clauses and parts that the groups do.
spec fn has_groups(revised: Revision, groups: [Group]) -> Bool {
  every address: Address {
    revised.proposal.has(address) == (source_at(groups, address) is not none)
      and revised.old_addresses.get(address) == old_address(source_at(groups, address))
  }
}

spec fn old_address(origin: Source?) -> Address? {
  if origin is some(:existing(address)) { address } else { none }
}

// Each clause and part is still there unless it's struck, and a part that no instruction moves is
// still in its own clause.
spec fn keeps_parts(origins: Origins, in_force: Proposal, instructions: [Instruction]) -> Bool {
  (every kept: Address {
    (in_force.has(kept) and not order.is_removed(kept, instructions))
      == any address: Address { origins.get(address) == kept }
  })
    and every address, kept in origins {
      order.is_moved(kept, instructions) or origins.get(address.whole()) == kept.whole()
    }
}

proof fn arranging_keeps_parts(
  groups: [Group],
  revised: Revision,
  in_force: Proposal,
  instructions: [Instruction],
) {
  require order.has_clear_addresses(in_force, instructions) and has_groups(revised, groups)
  require order.is_rightly_held(groups, in_force, instructions)
  require order.loses_nothing(groups, in_force, instructions) and order.repeats_nothing(groups)
  claim are_origins(revised.old_addresses, revised.proposal, in_force)
  claim keeps_parts(revised.old_addresses, in_force, instructions)

  prove every kept: Address {
    order.remains(:existing(kept), in_force, instructions)
      == (in_force.has(kept) and not order.is_removed(kept, instructions))
  }
}

// A reference to a clause or a part of the text in force points at that very one afterward.
spec fn references_keep_targets(revised: Revision) -> Bool {
  every cited: Address {
    if revised.new_numbers.get(cited.text()) is some(address) {
      revised.old_addresses.get(address) == cited
    }
  }
}

spec fn has_new_numbers(
  revised: Revision,
  in_force: Proposal,
  instructions: [Instruction],
) -> Bool {
  order.arrange(in_force, instructions) returns groups
    and are_new_numbers(revised.new_numbers, order.by_address(groups), instructions)
}

// Each opening and part has the words that the instructions give it, and then only its references
// change.
spec fn has_amended_words(
  revised: Revision,
  in_force: Proposal,
  instructions: [Instruction],
  added_parts: [Address],
) -> Bool {
  context = context_of(in_force, instructions, added_parts)
  order.arrange(in_force, instructions) returns groups
    and aiming.aim_all(in_force, instructions) returns aimed
    and every address, origin in order.by_address(groups) {
      is_amended(
        revised.proposal.words_at(address),
        origin,
        in_force,
        aimed,
        revised.new_numbers,
        context,
      )
    }
}

// Whether `text` is what the opening or part from `origin` should say after the amendment.
spec fn is_amended(
  text: Str,
  origin: Source,
  in_force: Proposal,
  instructions: [Instruction],
  numbers: Map<Text, Address>,
  context: Context,
) -> Bool {
  match origin {
    :inserted(index) => instructions.get(index)?.action is some(:insert(_, _, new_words))
      and is_renumbered(text, new_words, numbers, context)
    :existing(address) => in_force.has(address)
      and edited_words(in_force.words_at(address), edits_of(address, instructions))
        is some(new_words)
      and is_renumbered(text, new_words, numbers, context)
  }
}

spec fn has_renumbered_heading(
  revised: Revision,
  in_force: Proposal,
  instructions: [Instruction],
  added_parts: [Address],
) -> Bool {
  context = context_of(in_force, instructions, added_parts)
  revised.proposal.heading.size == in_force.heading.size and every at, text in in_force.heading {
    is_renumbered(revised.proposal.heading[at], text, revised.new_numbers, context)
  }
}

// Each quotation occurs exactly once in the opening or the part that it's aimed at, as that stood.
spec fn has_clear_quotations(in_force: Proposal, instructions: [Instruction]) -> Bool {
  aiming.aim_all(in_force, instructions) returns aimed and every each in aimed {
    if each.action is :replace(address, quoted, _) {
      is_unambiguous(quoted, in_force.words_at(address))
    }
  }
}

// The same, for the quotations from one opening or part.
spec fn is_clearly_quoted(origin: Source, in_force: Proposal, aimed: [Instruction]) -> Bool {
  every each in aimed {
    if each.action is :replace(address, quoted, _) and origin == :existing(address) {
      is_unambiguous(quoted, in_force.words_at(address))
    }
  }
}

// A range covers the very clauses that it did, unless the amendment writes it again.
spec fn keeps_ranges(revised: Revision, in_force: Proposal, instructions: [Instruction]) -> Bool {
  aiming.aim_all(in_force, instructions) returns aimed
    and every address, kept in revised.old_addresses {
      are_intact(
        untouched_ranges(in_force.words_at(kept), edits_of(kept, aimed)),
        ranges_in(revised.proposal.words_at(address)),
        revised.old_addresses,
      )
    }
}

spec fn keeps_heading_ranges(revised: Revision, in_force: Proposal) -> Bool {
  every at, text in in_force.heading {
    are_intact(ranges_in(text), ranges_in(revised.proposal.heading[at]), revised.old_addresses)
  }
}

spec fn has_forward_ranges(amended: Proposal) -> Bool {
  every address: Address {
    if amended.has(address) { run_forward(ranges_in(amended.words_at(address))) }
  }
}
