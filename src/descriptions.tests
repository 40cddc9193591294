import ./world { PartShare, shares_between }

fn split(parts: [(Code, Share)]) -> Description {
  :split(Split {
    year: 2020,
    from: "A",
    into: parts.map(((district, share)) => Part { district, share }),
  })
}

fn merger(parts: [(Code, Share)]) -> Description {
  :merger(Merger {
    year: 2020,
    from: parts.map(((district, share)) => Part { district, share }),
    into: "C",
  })
}

fn transfer(to: Code, share_of_from: Share, share_of_to: Share) -> Description {
  :transfer(Transfer { year: 2020, from: "A", to, share_of_from, share_of_to })
}

fn shares_of(flow: Flow) -> [Fraction; 2] {
  :shares(of_from, of_to) = flow.amount else panic("these changes are described by shares")
  [of_from, of_to]
}

fn shown(change: Description) -> List<Text> {
  change.flows().map(flow => {
    shares = shares_of(flow).map(share => share.text().without_trailing_zeros())
    "{flow.from}>{flow.to} {shares.join(" ")}"
  })
}

expect shown(split([("A", 0.25), ("B", 0.75)])) == ["A>A 0.25 1", "A>B 0.75 1"]
expect shown(merger([("A", 0.25), ("B", 0.75)])) == ["A>C 1 0.25", "B>C 1 0.75"]
expect shown(transfer("B", 0.1, 0.2)) == ["A>A 0.9 1", "A>B 0.1 0.2", "B>B 1 0.8"]

test "parts are two or more different districts, whose shares make exactly 1" {
  is_split = each(true, false)
  expect flows_of(is_split, []) fails :too_few_parts
  expect flows_of(is_split, [("B", 1)]) fails :too_few_parts
  expect flows_of(is_split, [("B", 0.5), ("B", 0.5)]) fails :repeated_district
  expect flows_of(is_split, [("B", 0.25), ("D", 0.5), ("B", 0.25)]) fails :repeated_district
  expect flows_of(is_split, [("A", 0.5), ("B", 0.5), ("D", 0.1)]) fails :shares_do_not_add_up
  expect flows_of(is_split, [("A", 0.5), ("B", 0.499999)]) fails :shares_do_not_add_up
  expect flows_of(is_split, [("A", 0.5), ("B", 0.500001)]) fails :shares_do_not_add_up
}

fn flows_of(is_split: Bool, parts: [(Code, Share)]) -> List<Flow> {
  if is_split { split(parts).flows() } else { merger(parts).flows() }
}

test "a transfer is between two districts that both keep some people" {
  expect transfer("A", 0.1, 0.1).flows() fails :repeated_district
  expect transfer("B", 1, 0.1).flows() fails Fault.nobody_stays
  expect transfer("B", 0.1, 1).flows() fails Fault.nobody_stays
}

test "a change accounts for all of each district, before and after" (
  share: PartShare,
  other: PartShare,
  more_cuts: List<PartShare>,
) {
  shares = shares_between([share] + more_cuts)
  parts: List<(Code, Share)> =
    List.filled_by(shares.size, at => (if at == 0 { "A" } else { "B{at}" }, shares[at]))
  flows = each(split(parts), merger(parts), transfer("B", share, other)).flows()
  for flow in flows {
    expect flows.filter(f => f.from == flow.from).sum(f => shares_of(f)[0]) == 1
    expect flows.filter(f => f.to == flow.to).sum(f => shares_of(f)[1]) == 1
  }
}
