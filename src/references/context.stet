// What a reader of references has to know besides the text itself.
import ../lettering { is_letter, letter_size }
import ./ownership { OwnTitle }

pub data Context {
  // This can only make words unclear. It never changes which are references.
  own_title: OwnTitle = ownership.no_title,

  // The labels and addresses of parts that aren't in the original. The combined amendment calls
  // each by a label, so the words around a part's label have to read just as they do around "2(b)".
  new_parts: Set<Text> = Set(),
}

// Returns the position after a name. That takes in a part's letter, but not the "(i)" in "2(b)(i)".
pub fn Context.name_end(self, tokens: [Str], name: Int) -> Int {
  has_letter = is_letter(tokens, name + 1) and not @new_parts.has(tokens[name])
  if has_letter { name + 1 + letter_size } else { name + 1 }
}

pub fn Context.names_part(self, tokens: [Str], name: Int) -> Bool {
  is_letter(tokens, name + 1) or @new_parts.has(tokens[name])
}
