// The form in which the words of a struck clause and a new one are compared.
import ../addressing { Address }
import ../numbering
import ../proposal { Proposal }
import ./ids { AddressesById }

// Some words apart from their references, and what those references name.
pub data Template { shape: Text, cited: List<Address> }

pub fn Template.new(text: Proposal, addresses: [Address]) -> Template {
  var shape = "", cited = List<Address>()
  for address in addresses {
    if address.is_part() { shape.add("\n") }
    shape.add(numbering.rename_text(text.words_at(address), each => {
      cited.push(each)
      if each.is_part() { "0(a)" } else { "0" }
    }))
  }

  Template { shape, cited }
}

// Returns a struck one's words in the current numbering, if all that they cite is in force.
pub fn Template.in_force(self, addresses: AddressesById) -> Template? {
  cited = @cited.filter_map(id => addresses.get(id))
  if cited.size == @cited.size { Template { shape: @shape, cited } } else { none }
}
