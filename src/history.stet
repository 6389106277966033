// Follows the original's clauses and parts through successive amendments.
import ./addressing { Address }
import ./amendment { Instruction }
import ./moves { Trail }
import ./order
import ./proposal { Origins, Proposal, are_origins, keeps_origins }
import ./putting_back
import ./putting_back/archive { Archive }
import ./revision { Revision }

// `lineage` has the origins that last: those of the clauses that stayed or were put back. `origins`
// adds the new clauses that stand in for a struck one, which they do only while they have its
// words.
pub type History {
  pub readonly original: Proposal,
  pub readonly current: Proposal,
  pub readonly origins: Origins,
  lineage: Origins,
  clause_trail: Trail,
  part_trail: Trail,
  archive: Archive,
}
  // No two current clauses or parts are said to come from the same original one.
  claim are_origins(@origins, @current, @original)
  claim are_origins(@lineage, @current, @original) and keeps_origins(@origins, @lineage)
  claim @archive.original == @original

pub fn History.new(original: Proposal) -> History {
  claim result.original == original and result.current == original
  claim is_fresh(result.lineage, original)

  var origins = Origins()
  for address in original.addresses() { origins[address] = address }
  History {
    original,
    current: original,
    origins,
    lineage: origins,
    clause_trail: Trail(clause_order(original, origins)),
    part_trail: Trail(part_order(original, original, origins)),
    archive: Archive(original),
  }
}

spec fn is_fresh(origins: Origins, original: Proposal) -> Bool {
  every address: Address {
    if original.has(address) { origins.get(address) == address }
  }
}

pub fn History.amend(edit self, instructions: [Instruction]) {
  claim @original == old @original
  claim if fails { identical(self, old self) }
  claim succeeds == ((old self).revise(instructions) returns _)
  claim if (old self).revise(instructions) returns revised { @current == revised.proposal }

  // A clause or a part keeps its lineage wherever it goes, and gains none, unless the text is the
  // original again.
  claim if (old self).revise(instructions) returns revised and @current != @original {
    every address, old_address in revised.old_addresses {
      @lineage.get(address) == (old @lineage).get(old_address)
    }
  }

  claim if succeeds and @current == @original { is_fresh(@lineage, @original) }

  revised = @revise(instructions)

  // However the text came back to the original, there's nothing left to report.
  if revised.proposal == @original {
    self = History(revised.proposal)
    return
  }

  var arrivals = order.moved_addresses(instructions).filter_map(address => @lineage.get(address))
  @archive.record(@current, @lineage, revised.old_addresses)
  proof carrying_keeps_origins(@lineage, revised, @current, @original)
  @lineage = carried(@lineage, revised.old_addresses)
  @current = revised.proposal

  // A clause that's put back may be in another place.
  addresses = @current.addresses()
  inserted = addresses.filter(address => not revised.old_addresses.has(address))
  putting_back.put_back(edit @archive, @current, inserted, edit @lineage)
  arrivals += inserted.filter_map(address => @lineage.get(address))
  @clause_trail.update(clause_order(@current, @lineage), clause_numbers(arrivals))
  @part_trail.update(part_order(@original, @current, @lineage), part_keys(arrivals))

  // Any other new clause may stand in, but only until the next amendment, when it's asked again.
  @origins = @lineage
  _ = putting_back.reinstate(@archive, @current, Set.of(addresses), edit @origins)
}

fn History.revise(self, instructions: [Instruction]) -> Revision {
  added_parts =
    @current.addresses().filter(address => address.is_part() and not @lineage.has(address))
  revision.apply(@current, instructions, added_parts)
}

// Returns the same origins, each under the address that an amendment gave its clause or part.
fn carried(origins: Origins, old_addresses: Origins) -> Origins {
  claim every address: Address {
    result.get(address)
      == if old_addresses.get(address) is some(old_address) {
        origins.get(old_address)
      } else {
        none
      }
  }

  var kept = Origins()
  for address, old_address in old_addresses {
    if origins.get(old_address) is some(origin) { kept[address] = origin }
  }

  kept
}

proof fn carrying_keeps_origins(
  origins: Origins,
  revised: Revision,
  in_force: Proposal,
  original: Proposal,
) {
  require are_origins(origins, in_force, original)
  require are_origins(revised.old_addresses, revised.proposal, in_force)
  claim are_origins(carried(origins, revised.old_addresses), revised.proposal, original)
}

// Returns the original numbers of the clauses that remain, in the text's order.
fn clause_order(current: Proposal, origins: Origins) -> List<Int> {
  current.clause_addresses().filter_map(address => origins.get(address)?.clause)
}

// Returns the key of each original clause, followed by those of the original parts that it now
// holds. The clauses are always in their first order, so a part is out of order here only if it's
// in another clause or has changed places in its own. The parts in new clauses come last.
fn part_order(original: Proposal, current: Proposal, origins: Origins) -> List<Int> {
  elsewhere = original.clauses.size + 1
  var held = List.filled_by(elsewhere, index => List.filled(1, Address { clause: index + 1 }.key()))
  for address in current.addresses() {
    if address.is_part() and origins.get(address) is some(origin) {
      held[(origins.get(address.whole())?.clause else elsewhere) - 1].push(origin.key())
    }
  }

  held[elsewhere - 1][1..].sort()
  held.flat_map(keys => keys)
}

fn clause_numbers(origins: [Address]) -> Set<Int> {
  Set.of(origins.filter_map(origin => if origin.is_part() { none } else { origin.clause }))
}

fn part_keys(origins: [Address]) -> Set<Int> {
  Set.of(origins.filter_map(origin => if origin.is_part() { origin.key() } else { none }))
}

// Returns the original addresses of the clauses and parts that are out of place.
pub fn History.moved(self) -> Set<Address> {
  stand_ins = Set.of(@origins.values()).difference(Set.of(@lineage.values())).keys()
  clauses = @clause_trail.moved(clause_order(@current, @origins), clause_numbers(stand_ins))
  parts = @part_trail.moved(part_order(@original, @current, @origins), part_keys(stand_ins))
  Set.of(@origins.values().filter(origin => {
    if origin.is_part() { parts.has(origin.key()) } else { clauses.has(origin.clause) }
  }))
}

// Returns the current address of each original clause and part, unless it was struck.
pub fn History.current_addresses(self) -> Map<Address, Address> {
  claim every origin, address in result { @origins.get(address) == origin }
  claim every address, origin in @origins { result.get(origin) == address }

  var addresses = Map<Address, Address>()
  for address, origin in @origins { addresses[origin] = address }
  addresses
}
