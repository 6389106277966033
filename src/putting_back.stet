// Recognizes a struck clause or part when it's put back, so that the two changes cancel out.
//
// A new one matches a struck one if it has the same words, and its references name the same clauses
// and parts. Those may be coming back too, so one answer can depend on another. It takes three
// steps:
//
// 1. Guess by words. This knows the preferences for words, parts and place. But it can't yet know
//    which struck clause a new one is, so it takes all references to those as alike.
// 2. Search by references. This follows each one, and so can confirm or correct the guess. But it
//    only settles the clauses that another cites, and relies on the guess for what's preferred.
// 3. If the search contradicts the guess, keep what it settled and match the rest by words again.
//    What each reference names is known by now, so this time they're compared exactly.
import ./addressing { Address }
import ./proposal { Origins, Proposal, are_origins, keeps_origins }
import ./putting_back/archive { Archive }
import ./putting_back/by_references
import ./putting_back/by_words
import ./putting_back/ids { AddressesById }

// Gives each of the `inserted` that matches a struck one its origin, for good.
pub fn put_back(
  edit archive: Archive,
  current: Proposal,
  inserted: [Address],
  edit origins: Origins,
) {
  proved require are_origins(origins, current, archive.original)
  claim archive.original == (old archive).original
  claim are_origins(origins, current, archive.original) and keeps_origins(origins, old origins)
  claim every address, _ in origins { (old origins).has(address) or inserted.has(address) }

  returned = reinstate(archive, current, Set.of(inserted), edit origins)
  archive.admit(current, inserted, origins, returned)
}

// Gives each eligible new clause or part that matches a struck one its origin. Returns those that
// came back along with one that cites them, including any that aren't the original's.
pub fn reinstate(
  archive: Archive,
  current: Proposal,
  eligible: Set<Address>,
  edit origins: Origins,
) -> AddressesById {
  proved require are_origins(origins, current, archive.original)
  claim are_origins(origins, current, archive.original) and keeps_origins(origins, old origins)
  claim every address, _ in origins { (old origins).has(address) or eligible.has(address) }

  if eligible.all(address => origins.has(address)) { return Map() }

  candidates = archive.candidates(current, eligible, origins)
  var guess = origins
  by_words.match_all(candidates, :loosely, edit guess)

  returned = by_references.cited_returns(candidates, guess)
  originals = returned.filter((id, _) => archive.original.has(id))
  if by_references.wrong_guesses(candidates, guess, returned).is_empty()
      and originals.all((id, address) => guess.get(address) == id) {
    origins = guess
    return returned
  }

  var addresses = candidates.in_force
  for id, address in returned { addresses[id] = address }
  adopt(originals, archive.original, current, eligible, edit origins)
  by_words.match_all(candidates, :exactly(addresses), edit origins)
  returned
}

// Adds the origins that a search found. It isn't proved, so they're checked here.
fn adopt(
  found: AddressesById,
  original: Proposal,
  current: Proposal,
  eligible: Set<Address>,
  edit origins: Origins,
) {
  proved require are_origins(origins, current, original)
  claim are_origins(origins, current, original) and keeps_origins(origins, old origins)
  claim every address, _ in origins { (old origins).has(address) or eligible.has(address) }

  var taken = Set<Address>()
  for _, origin in origins { taken.add(origin) }
  for origin, address in found {
    invariant every _, other in origins { taken.has(other) }

    is_new = current.has(address) and eligible.has(address) and not origins.has(address)
    is_struck = original.has(origin) and not taken.has(origin)
    if not (is_new and is_struck and address.is_part() == origin.is_part()) {
      panic("a new clause is paired with a struck one of its own kind, and only once")
    }

    taken.add(origin)
    origins[address] = origin
  }
}
