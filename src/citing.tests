// Puts a wording in each place where references are read, and moves every clause that it may name.
// Angle brackets mark the numbers that its writer meant as our clauses, which are 1 to 3.
import ./amendment
import ./combine
import ./history { History }
import ./proposal
import ./source { Rejection }

// `line` is where a refusal is reported: in the proposal for the first two, or else the amendment.
table Site    | line: Int {
  heading     | 3
  clause      | 12
  insertion   | 2
  rewording   | 2
  replacement | 2
  leftover    | 2  // A deletion brings the words together.
}

const cited_clauses = "1. A\n  (a) a\n2. B\n  (a) a\n3. C\n  (a) a\n  (b) b"

fn amended(title: Str, site: Site, marked: Str) -> History {
  text = marked.replace("<", "").replace(">", "")
  var preamble = "Roads Act Lease", fourth = "Spare", instruction = ""
  match site {
    :heading => preamble = text
    :clause => fourth = text
    :insertion => instruction = "Insert at the end: \"{text}\""
    :rewording => instruction = "Reword clause 4: \"{text}\""
    :replacement => instruction = "In clause 4, replace \"Spare\" with \"{text}\""
    :leftover => {
      (before, some(after)) = text.cut_text("clause") else panic("the wording cites a clause")
      (plural, some(rest)) = after.cut(' ') else panic("a number follows")
      fourth = "{before}clause{plural} spare {rest}"
      instruction = `In clause 4, replace "spare" with ""`
    }
  }

  var past = History(proposal.parse("{title}\n\n{preamble}\n\n{cited_clauses}\n4. {fourth}"))
  past.amend(amendment.parse("Move clause 1 after clause 3\n{instruction}"))
  past
}

fn expect_as_meant(past: History, marked: Str) {
  meant = marked.replace("<1>", "3").replace("<2>", "1").replace("<3>", "2")
  expect (past.current.heading + past.current.clauses.map(clause => clause.opening)).has(meant)
  expect combine.is_equivalent(combine.combined_text(past), past)
  expect proposal.parse(past.current.text()) == past.current
}

fn expect_right(title: Str, marked: Str) {
  expect_as_meant(amended(title, each(Site.all), marked), marked)
}

fn expect_refused(title: Str, marked: Str) {
  site = each(Site.all)
  expect amended(title, site, marked) fails Rejection { line: site.line, .. }
}

test "any run of the heading's words is refused as a title, in any case" {
  name = ["Saturday", "Café", "Rules"]
  title = each("Saturday Café Rules", "DRAFT: “SATURDAY  CAFÉ RULES”, 2027", "saturday café rules")
  start = each(0..name.size)
  cited = name[start..each(start + 1..=name.size)].join(" ")
  citation = each("clause <2> of", "clause <2>(a) of the", "clauses <1> and <2> of the City's")
  expect_refused(title, "See {citation} {cited}{each(".", " 2027 too")}")
}

test "the heading's first paragraph is read whole, with any reference that's in it" {
  expect proposal.parse(
    "\nCity Market\n Rules\n1. See clause 1 of the Market Rules."
  ) fails Rejection { line: 4, .. }
  expect proposal.parse("Market Rules\nunder clause 1 of the Roads Act\n1. Fees.") fails Rejection {
    line: 1,
    ..,
  }
}

test "a title that isn't in the heading's first paragraph is another document's" {
  title = each(
    "Supermarket Rules",
    "Night-Market Rules",
    "Market Rulesets",
    "Market Stall Rules",
    "Rules Market",
  )
  expect_right(title, "clause <1> and not clause 2 of the {each("Market Rules", "Roads Act")}")
}

test "\"of this proposal\" is ours and \"clause no.\" isn't, whatever the heading" {
  marked = each("clause <2> of This Proposal", "clause no. 2 of the Market Rules")
  expect_right("This Proposal: Market Rules", marked)
}

fn each_named_first() -> Text {
  name = each("the Roads Act", "Schedule", "SCHEDULE")
  "{name}{each(" ", ",", ", ", " 1 ", " 1980, ", " 2A, ", ", 1980 ")}"
}

test "a reference straight after an Act or a Schedule is refused" {
  citation = each("clause 2", "clauses 1 and 2", "clause 2(a) above", "clause 2 of this Schedule")
  expect_refused("Market Rules", "{each_named_first()}{citation}")
}

test "an owner that's named after the number outranks one that's named before" {
  citation =
    each("clauses <1> and <2>(a) of this proposal", "clause 2 of the Lease", "clause no. 2")
  expect_right("Market Rules", "{each_named_first()}{citation}")
}

test "a reference is ours if the Act is further off, or is an ordinary word" {
  before = each(
    "If they fail to act,",
    "Despite the schedule,",
    "Despite the Contract,",
    "Despite both Acts,",
    "The Act and",
    "See the Act;",
    "See Schedule 1.",
    "Despite Schedule 1, Part 2,",
    "Despite the Act, 1980,",
  )
  expect_right("Market Rules", "{before} clause <2> applies")
}

fn each_reference() -> Text {
  numbers = each("clause <1>", "clauses <1> and <2>", "clauses <3>, <1> or <2>")
  "{numbers}{each("", "(a)", " (Fees)", " above")}"
}

test "any reference is refused if \"as well as\" or \"up to clause\" leads on to a number" {
  link = each("as well as", "AS WELL AS", "up to clause", "Up To Clause")
  ending = each("", "(b)", " apply", " of this proposal", " of the Roads Act")
  expect_refused("Market Rules", "{each_reference()} {link} <3>{ending}")
}

test "any reference is followed if those words lead on to something else" {
  rest = each(
    "as well as clause <3>",
    "as well as £3",
    "as well as three stalls",
    "up to 3 stalls",
    "up to clause no. 3",
    "allows 2 as well as 3",
  )
  expect_right("Market Rules", "{each_reference()} {rest}")
}

test "a letter that wouldn't follow its part is refused" {
  text = each("clause 2 (b)", "(b) of clause 2", "clause 2(a) or (b)", "clause 2 and paragraph (b)")
  site = each(Site.all)
  if site is :leftover and text.contains("paragraph") { return }  // It's refused in the proposal.
  expect amended("Market Rules", site, "See {text}") fails Rejection { line: site.line, .. }
}

test "a range is followed wherever references are read" {
  marked = each(
    "See clauses <2> to <3>.",
    "See the Act, clauses <2> to <3> of this proposal",
    "See clauses 1 to 9 of the Roads Act",
  )
  expect_right("Market Rules", marked)
}

test "a range is refused wherever it's read, if its form, its ends or its owner are wrong" {
  text = each(
    "clauses 2-3",
    "clauses 2 through 3",
    "clause 2 to 3",
    "clause 2 to clause 3",
    "clauses 1 and 2 to 3",
    "clauses 2 to 9",
    "clauses 3 to 2",
    "clauses 2 to 2",
    "clauses 2 to 3(a)",
    "clauses 3(a) to 3(b)",
    "clauses 2 to 3 (a)",
    "clauses 2 to 3 of the Rules",
    "clauses 2 to 3 of the lease",
    "the Act, clauses 2 to 3",
    "clauses 2 to 3 as well as 1",
    "clauses 2 to 3 inclusive as well as 1",
    "clauses 2 to 3, both inclusive, of the Roads Act",
    "clauses 2 to 3 and clause 5 of the Roads Act",
  )
  expect_refused("Market Rules", "See {text}")
}

test "another document's list is left alone, wherever its ranges are and whatever they name" {
  range = each("1 to 3", "3 to 1", "12 to 14", "2.1 to 4A")
  form = each("R", "R and 6", "R (Fees), 6 or 7(a)", "R, R", "R and R", "R to 9", "6, R and 7")
  expect_right("Market Rules", "See clauses {form.replace("R", range)} of the Roads Act")
}

test "a range is refused if only commas and numbers come between it and a title" {
  between = each(", 6", ", 6, 8", " (Fees), 6(a), 8.1 above", ", 6,", ",")
  title = each("the Roads Act", "Schedule 1", "the Traders", "the Rules")
  expect_refused("Market Rules", "See clauses 2 to 3{between} of {title}")
}

test "a range is still ours if its numbers lead to no title" {
  rest = each(
    ", 30 stalls open",
    ", 5 of the traders vote",
    ", 5 members of the Council vote",
    "; 5 of the Traders vote",
    " of this proposal, 5 of the Traders vote",
  )
  expect_right("Market Rules", "Under clauses <2> to <3>{rest}")
}

test "a letter that the heading cites is never its title, however it's relettered" {
  other = "See clause 7 of {each("B", "A", "C")}"
  var past = History(proposal.parse("Rules on clause 1(a)\n1. {other}\n  (a) Pay."))
  for _ in 0..3 {
    past.amend(amendment.parse("Insert at the start of clause 1: \"{other}\""))
  }

  expect_as_meant(past, other)
}
