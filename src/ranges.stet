// A reference to a run of clauses, as in "clauses 2 to 4".

// The clauses from one number to another, with both included.
pub data Range { first: Int, last: Int }

pub Range is Shown {
  fn text(self) -> Text { "clauses {@first} to {@last}" }
}

pub fn Range.has(self, clause: Int?) -> Bool {
  clause is some(number) and @first <= number <= @last
}
