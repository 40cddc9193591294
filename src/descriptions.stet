// The four kinds of change as geographers describe them, and the flows that each comes down to. A
// redrawing's own rules are in redrawings.stet.
import json { Json }
import sql { Row }
import ./flows { Flow }
import ./redrawings { Redrawing }
import ./terms { Code, Fraction, Share, Year }

pub type Description = split(Split) | merger(Merger) | transfer(Transfer) | redrawing(Redrawing)
pub Description is Json { tag = :member("kind") }

pub data Part { district: Code, share: Share }

// Each part has its share of `from`. One of them may keep that code.
pub data Split { year: Year, from: Code, into: List<Part> }

// Each part has its share of `into`, which may keep the code of one of them.
pub data Merger { year: Year, from: List<Part>, into: Code }

// Both districts go on. The people who move are one share of `from` as it was before, and another
// of `to` as it is after.
pub data Transfer { year: Year, from: Code, to: Code, share_of_from: Share, share_of_to: Share }

pub type Fault = too_few_parts | repeated_district | shares_do_not_add_up | nobody_stays

pub type Kind = split | merger | transfer | redrawing
pub Kind is Json, Row

pub fn Description.kind(self) -> Kind {
  match self {
    :split(_) => :split
    :merger(_) => :merger
    :transfer(_) => :transfer
    :redrawing(_) => :redrawing
  }
}

// The first year whose map shows the change.
pub fn Description.year(self) -> Year {
  match self {
    :split(split) => split.year
    :merger(merger) => merger.year
    :transfer(transfer) => transfer.year
    :redrawing(redrawing) => redrawing.year
  }
}

pub fn Description.flows(self) -> List<Flow> {
  match self {
    :split(split) => split.flows()
    :merger(merger) => merger.flows()
    :transfer(transfer) => transfer.flows()
    :redrawing(redrawing) => redrawings.flows_of(redrawing.pieces)
  }
}

fn Split.flows(self) -> List<Flow> {
  check_parts(@into)
  @into.map(part => Flow { from: @from, to: part.district, amount: :shares(part.share, 1) })
}

fn Merger.flows(self) -> List<Flow> {
  check_parts(@from)
  @from.map(part => Flow { from: part.district, to: @into, amount: :shares(1, part.share) })
}

fn Transfer.flows(self) -> List<Flow> {
  if @from == @to { fail Fault.repeated_district }
  [
    Flow { from: @from, to: @from, amount: :shares(rest_of(@share_of_from), 1) },
    Flow { from: @from, to: @to, amount: :shares(@share_of_from, @share_of_to) },
    Flow { from: @to, to: @to, amount: :shares(1, rest_of(@share_of_to)) },
  ]
}

fn check_parts(parts: [Part]) {
  if parts.size < 2 { fail Fault.too_few_parts }
  if Set.of(parts.map(part => part.district)).size < parts.size { fail Fault.repeated_district }
  if parts.sum(part => Fraction(part.share)) != 1 { fail Fault.shares_do_not_add_up }
}

fn rest_of(share: Share) -> Share { Share.of(1 - Fraction(share)) else fail Fault.nobody_stays }
