// Where a clause stands in a proposal.

pub data Address { clause: Int }

pub Address is Shown {
  fn text(self) -> Text { "{@clause}" }
}
