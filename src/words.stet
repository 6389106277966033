// The words of a clause.
import unicode

// Line breaks and runs of spaces mean nothing in a clause or a quotation, so both are kept with a
// single space between words.
pub fn tidy(text: Str) -> Text { unicode.words(text).join(" ") }

expect tidy(" see\r\n\tclause\u{a0}3. ") == "see clause 3."
