// Pairs new clauses and parts with struck originals that have their words.
//
// There's a pass for each preference. Each lines up the original with the current text, so among
// those that are alike it favors one that's in its old place, and keeps their order.
import diff
import ../addressing { Address }
import ../proposal { Origins, are_origins, keeps_origins }
import ./candidates { Candidates, Preference, Templates }
import ./ids { AddressesById, Id }
import ./template { Template }

// How references are compared. Loosely, all that name a struck or a new clause are alike. Exactly,
// each id has to be at the address that's given here.
pub type Citing = loosely | exactly(AddressesById)

pub fn match_all(candidates: Candidates, citing: Citing, edit origins: Origins) {
  proved require are_origins(origins, candidates.current, candidates.original)
  claim are_origins(origins, candidates.current, candidates.original)
  claim keeps_origins(origins, old origins)
  claim every address, _ in origins { (old origins).has(address) or candidates.new.has(address) }

  // Clauses come first, so that their parts can tell where they belong.
  for preference in Preference.all {
    match_up(candidates, Pass { preference, scope: :clauses }, citing, edit origins)
  }

  for preference in Preference.all {
    match_up(candidates, Pass { preference, scope: :parts_at_home }, citing, edit origins)
    match_up(candidates, Pass { preference, scope: :parts_anywhere }, citing, edit origins)
  }
}

// A part is at home in the clause that it was struck from.
type Scope = clauses | parts_at_home | parts_anywhere

data Pass { preference: Preference, scope: Scope }

fn Pass.suits(self, address: Address, templates: Templates) -> Bool {
  address.is_part() != (@scope is :clauses) and templates.at(@preference.extent) is not none
}

fn match_up(candidates: Candidates, pass: Pass, citing: Citing, edit origins: Origins) {
  proved require are_origins(origins, candidates.current, candidates.original)
  claim are_origins(origins, candidates.current, candidates.original)
  claim keeps_origins(origins, old origins)
  claim every address, _ in origins { (old origins).has(address) or candidates.new.has(address) }

  seeking = Set.of(candidates.new.keys().filter(address => {
    not origins.has(address) and pass.suits(address, candidates.new[address].templates)
  }))

  if seeking.is_empty() { return }

  var remaining = Set<Id>()
  for _, origin in origins {
    invariant every address, other in origins { _rest.has(address) or remaining.has(other) }

    remaining.add(origin)
  }

  (ids, addresses) = (candidates.original.addresses(), candidates.current.addresses())
  before = ids.map(id => pass.original_identity(id, candidates, citing, remaining))
  var after = addresses.map(address => pass.current_identity(address, candidates, citing, origins))

  var wanted = Set<Identity>()
  for at, address in addresses {
    if seeking.has(address) { wanted.add(after[at]) }
  }

  shared = enough_for_all(before, after, wanted)
  for at, address in addresses {
    if not origins.has(address) and not seeking.has(address) and not shared.has(after[at]) {
      after[at] = :ineligible
    }
  }

  for (old_index, index) in pairs(before, after) {
    invariant every _, origin in origins { remaining.has(origin) }
    invariant are_origins(origins, candidates.current, candidates.original)
    invariant keeps_origins(origins, old origins)
    invariant every address, _ in origins {
      (old origins).has(address) or candidates.new.has(address)
    }

    (origin, address) = (ids[old_index], addresses[index])
    if seeking.has(address) and not origins.has(address) {
      // The pairs come from a diff, which isn't proved.
      if before[old_index] != after[index] or remaining.has(origin) {
        panic("a new clause is paired with a struck one that has its words, and only once")
      }

      remaining.add(origin)
      origins[address] = origin
    }
  }
}

// What a pass sees of a clause or a part. Two may be paired if they have the same identity.
type Identity = remaining(Id) | clause(Template) | part(Template, home: Id?) | ineligible

fn Pass.original_identity(
  self,
  id: Id,
  candidates: Candidates,
  citing: Citing,
  remaining: Set<Id>,
) -> Identity {
  claim (result is :remaining(_)) == remaining.has(id)
  claim remaining.has(id) or (result is :part(_, _)) == id.is_part()

  if remaining.has(id) { return :remaining(id) }

  words = @compared(candidates.struck[id].templates(@preference.version))
    .renamed(cited => match citing {
      :loosely => if remaining.has(cited) { cited } else { none }
      :exactly(addresses) => addresses.get(cited)
    })

  @unpaired_identity(id, words, if remaining.has(id.whole()) { id.whole() } else { none })
}

fn Pass.current_identity(
  self,
  address: Address,
  candidates: Candidates,
  citing: Citing,
  origins: Origins,
) -> Identity {
  claim (result is :remaining(_)) == origins.has(address)
  claim origins.has(address) or (result is :part(_, _)) == address.is_part()

  if origins.get(address) is some(origin) { return :remaining(origin) }

  templates = candidates.new.get(address)?.templates else candidates.ineligible[address]
  words = @compared(templates).renamed(cited => match citing {
    :loosely => origins.get(cited)
    :exactly(_) => cited
  })

  @unpaired_identity(address, words, origins.get(address.whole()))
}

fn Pass.compared(self, templates: Templates) -> read Template {
  from templates

  templates.at(@preference.extent) else templates.alone
}

fn Pass.unpaired_identity(self, address: Address, take words: Template, clause: Id?) -> Identity {
  if not address.is_part() { return :clause(words) }
  :part(words, if @scope is :parts_at_home { clause } else { none })
}

// Returns the `wanted` identities that `after` has no more of than `before` does. A new clause with
// one of those may be paired even if it can only stand in, since it leaves a match for each that's
// put back. So those that are alike keep their order.
fn enough_for_all(before: [Identity], after: [Identity], wanted: Set<Identity>) -> Set<Identity> {
  var spare = Map.of(wanted.keys(), each => (each, 0))
  for each in before {
    if spare.has(each) { spare[each] += 1 }
  }

  for each in after {
    if spare.has(each) { spare[each] -= 1 }
  }

  Set.of(spare.filter((_, count) => count >= 0).keys())
}

// Pairs the indexes of equal items. Of several that are alike, one that's in its old place is
// preferred.
fn pairs(before: [Identity], after: [Identity]) -> List<(Size, Size)> {
  changes = diff.items(before, after)
  var found = List<(Size, Size)>(), unpaired = Map<Identity, List<Size>>()
  for change in reverse changes {
    if change is :same(old_index, index) { found.push((old_index, index)) }
    if change is :removed(old_index) {
      unpaired.get_or_insert(before[old_index], []).push(old_index)
    }
  }

  for change in changes {
    :added(index) = change else continue
    edit alike = unpaired.get(after[index]) else continue
    if alike.pop() is some(old_index) { found.push((old_index, index)) }
  }

  found
}
