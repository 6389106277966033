// The new clauses and parts that may be taken for struck ones, and which matches are preferred.
import ../addressing { Address }
import ../proposal { Proposal }
import ./ids { AddressesById, Id }
import ./template { Template }

// A struck one may come back with the words that it first had, or with those that it was struck
// with.
pub type Version = first | last

// A clause that has parts may match with all of them, or by its opening alone.
pub type Extent = with_parts | alone

// The ways to match, best first. Among matches that are as good, one in the same place is better.
pub table Preference | extent: Extent | version: Version {
  first_with_parts   | :with_parts    | :first
  last_with_parts    | :with_parts    | :last
  first_alone        | :alone         | :first
  last_alone         | :alone         | :last
}

// A clause's or a part's words, at each extent that it has.
pub data Templates { alone: Template, with_parts: Template? }

// `template_of` is asked for the words at `address`, and for those of its parts in `text`.
pub fn Templates.new(
  text: Proposal,
  address: Address,
  template_of: fn(Address) -> Template,
) -> Templates {
  alone = template_of(address)
  if not text.has_parts(address) { return Templates { alone, with_parts: none } }
  Templates { with_parts: alone.followed_by(text.parts_of(address).map(template_of)), alone }
}

pub fn Templates.at(self, extent: Extent) -> read Template? {
  if extent is :alone { @alone } else { @with_parts }
}

// Returns the one that's the same as `other`, apart from what they cite.
pub fn Templates.shaped_like(self, other: Template) -> read Template? {
  from self

  if @with_parts is some(whole) and whole.shape == other.shape { return whole }
  if @alone.shape == other.shape { @alone } else { none }
}

// Its templates cite current addresses. `gap` is the remaining original that it comes after.
pub data NewCandidate { templates: Templates, gap: Id? }

// Its templates cite ids. One that an amendment added has no gap, and no row to take back.
pub data StruckCandidate { first: Templates, last: Templates, gap: Id?, is_added: Bool }

pub fn StruckCandidate.templates(self, version: Version) -> read Templates {
  if version is :first { @first } else { @last }
}

pub fn StruckCandidate.template(self, preference: Preference) -> read Template? {
  @templates(preference.version).at(preference.extent)
}

// Scores a pair that has words in common. A higher score is better.
pub fn fit(new: NewCandidate, struck: StruckCandidate) -> (Int, Bool) {
  best = Preference.all.find_where(preference => {
    struck.template(preference) is some(words) and new.templates.shaped_like(words) is not none
  })

  (-(best else panic("a pair has words in common")), new.gap == struck.gap)
}

// `ineligible` has the other new ones, which can't be paired this time. `in_force` has the ids that
// aren't struck.
pub data Candidates {
  original: read Proposal,
  current: read Proposal,
  new: Map<Address, NewCandidate>,
  ineligible: Map<Address, Templates>,
  struck: Map<Id, StruckCandidate>,
  in_force: AddressesById,
}
