// A redrawing's table of head counts: whether it makes sense, and the flows that it comes down to.
import json { Json }
import ./flows { Flow }
import ./terms { Code, People, Year, max_people }

// The pieces account for all of each district that they name, and take effect at once.
pub data Redrawing { year: Year, pieces: List<Piece> }

// Some of the people who were in `from` before, and are in `to` after, such as a ward's.
pub data Piece is Json { from: Code, to: Code, people: People }

// In the order that they're looked for. Of several districts, the first by code is named.
pub type Fault = too_many_people | no_people(Code) | nobody_stays(Code) | nothing_changes

// ## What a table means

spec fn people_between(pieces: [Piece], from: Code, to: Code) -> Int {
  pieces.sum(piece => if piece.from == from and piece.to == to { piece.people } else { 0 })
}

spec fn gives(pieces: [Piece], code: Code) -> Bool {
  any piece in pieces { piece.from == code and piece.people > 0 }
}

spec fn takes(pieces: [Piece], code: Code) -> Bool {
  any piece in pieces { piece.to == code and piece.people > 0 }
}

spec fn links(pieces: [Piece], from: Code, to: Code) -> Bool {
  any piece in pieces { piece.from == from and piece.to == to and piece.people > 0 }
}

spec fn has_an_empty_side(pieces: [Piece], code: Code) -> Bool {
  any piece in pieces {
    (piece.from == code and not gives(pieces, code))
      or (piece.to == code and not takes(pieces, code))
  }
}

spec fn passes_to_other_land(pieces: [Piece], code: Code) -> Bool {
  gives(pieces, code) and takes(pieces, code) and not links(pieces, code, code)
}

// ## Working it out

// The flows are in order of `from` and then `to`.
pub fn flows_of(pieces: [Piece]) -> List<Flow> {
  // A table is accepted just when it has none of the faults.
  claim succeeds
    == (pieces.sum(piece => piece.people) <= 10_000_000_000
      and every code: Code {
        not has_an_empty_side(pieces, code) and not passes_to_other_land(pieces, code)
      }
      and any piece in pieces { piece.from != piece.to and piece.people > 0 })

  // Each pair that has people has one flow, with their sum, however the rows were laid out.
  claim if succeeds {
    result.all_distinct(flow => (flow.from, flow.to)) and every flow in result {
      flow.amount is :people(people) and people == people_between(pieces, flow.from, flow.to)
    }
  }

  // No districts are linked unless they have a person in common, and one is enough.
  claim if succeeds {
    every from: Code {
      every to: Code {
        links(pieces, from, to) == any flow in result { flow.from == from and flow.to == to }
      }
    }
  }

  if pieces.sum(piece => piece.people) > max_people { fail Fault.too_many_people }

  if first_with_an_empty_side(pieces) is some(code) { fail Fault.no_people(code) }
  if first_to_pass_to_other_land(pieces) is some(code) { fail Fault.nobody_stays(code) }
  if peopled(pieces).all(piece => piece.from == piece.to) { fail Fault.nothing_changes }
  added_up(pieces)
}

fn peopled(pieces: [Piece]) -> List<Piece> { pieces.filter(piece => piece.people > 0) }

fn givers_in(pieces: [Piece]) -> Set<Code> {
  claim every code: Code { result.has(code) == gives(pieces, code) }

  Set.of(peopled(pieces).map(piece => piece.from))
}

fn takers_in(pieces: [Piece]) -> Set<Code> {
  claim every code: Code { result.has(code) == takes(pieces, code) }

  Set.of(peopled(pieces).map(piece => piece.to))
}

fn first_with_an_empty_side(pieces: [Piece]) -> Code? {
  claim if result is some(first) { has_an_empty_side(pieces, first) }
  claim every code: Code {
    if has_an_empty_side(pieces, code) { result is some(first) and first <= code }
  }

  (givers, takers) = (givers_in(pieces), takers_in(pieces))
  empty_givers = pieces.map(piece => piece.from).filter(code => not givers.has(code))
  empty_takers = pieces.map(piece => piece.to).filter(code => not takers.has(code))
  (empty_givers + empty_takers).min()
}

fn first_to_pass_to_other_land(pieces: [Piece]) -> Code? {
  claim if result is some(first) { passes_to_other_land(pieces, first) }
  claim every code: Code {
    if passes_to_other_land(pieces, code) { result is some(first) and first <= code }
  }

  keepers = givers_in(pieces.filter(piece => piece.from == piece.to))
  passed = givers_in(pieces).intersection(takers_in(pieces)).difference(keepers).keys()
  prove every code: Code { passed.has(code) == passes_to_other_land(pieces, code) }
  passed.min()
}

fn added_up(pieces: [Piece]) -> List<Flow> {
  claim result.all_distinct(flow => (flow.from, flow.to))
  claim every flow in result {
    flow.amount is :people(people) and people == people_between(pieces, flow.from, flow.to)
  }

  claim every from: Code {
    every to: Code {
      links(pieces, from, to) == any flow in result { flow.from == from and flow.to == to }
    }
  }

  var sums = Map<(Code, Code), Int>()
  for at, piece in pieces {
    invariant every from: Code {
      every to: Code {
        sums.has((from, to)) == links(pieces[..at], from, to)
          and (sums.get((from, to)) else 0) == people_between(pieces[..at], from, to)
      }
    }

    if piece.people > 0 {
      sums.get_or_insert((piece.from, piece.to), 0) += piece.people
    }
  }

  sums.keys().sorted().map(pair => Flow { from: pair.0, to: pair.1, amount: :people(sums[pair]) })
}
