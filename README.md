# amend

Combines successive amendments to a numbered proposal into one. So far it only reads the proposal.
