// The one form in which the words of a struck clause and a new one are compared.
import ../addressing { Address }
import ../numbering
import ../proposal { Proposal }

// Some words apart from their references, and what those references name. A range is just its two
// ends. `shape` is only ever compared, and never read again.
pub data Template { shape: Text, cited: List<Address> }

// No clause has this address, so a reference that's given it matches no real one.
const nowhere = Address { clause: 0 }

// Returns the template of an opening or a part. A part's shape starts with a line break, so it's
// never like an opening's, and the joins still show in `followed_by`.
pub fn Template.new(text: Proposal, address: Address) -> Template {
  var cited = List<Address>()
  blanked = numbering.rename_text(text.words_at(address), each => {
    cited.push(each)
    if each.is_part() { "0(a)" } else { "0" }
  })

  Template { shape: if address.is_part() { "\n{blanked}" } else { blanked }, cited }
}

pub fn Template.followed_by(take self, parts: [Template]) -> Template {
  for part in parts {
    @shape.add(part.shape)
    @cited.extend(part.cited)
  }

  self
}

// Gives each reference another name. All those that get none are alike.
pub fn Template.renamed(take self, name_of: fn(Address) -> Address?) -> Template {
  for edit each in @cited { each = name_of(each) else nowhere }
  self
}
