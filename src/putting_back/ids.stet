// Lasting names for clauses and parts, which no amendment changes.
import ../addressing { Address }

// An original's id is its first address, so its origin is its id. One that an amendment added has
// an address past the original's end.
pub type Id = Address

// The current address of each of some ids, and the reverse.
pub type AddressesById = Map<Id, Address>
pub type IdsByAddress = Map<Address, Id>
