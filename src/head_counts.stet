// A redrawing's table of head counts: whether it makes sense, and the flows that it comes down to.
import json { Json }
import ./redrawing { Flow }
import ./terms { Code, People, max_people }

// Some of the people who were in `from` before, and are in `to` after, such as a ward's.
pub data Piece is Json { from: Code, to: Code, people: People }

// In the order that they're looked for. Of several districts, the first by code is named.
pub type Fault = too_many_people | no_people(Code) | nobody_stays(Code) | nothing_changes

// One flow for each pair that has people, in order of `from` and then `to`.
pub fn flows_of(pieces: [Piece]) -> List<Flow> {
  if pieces.sum(piece => piece.people) > max_people { fail Fault.too_many_people }

  peopled = pieces.filter(piece => piece.people > 0)
  if first_with_no_people(pieces, peopled) is some(code) { fail Fault.no_people(code) }
  if first_where_nobody_stays(peopled) is some(code) { fail Fault.nobody_stays(code) }
  if peopled.all(piece => piece.from == piece.to) { fail Fault.nothing_changes }

  added_up(peopled)
}

fn first_with_no_people(pieces: [Piece], peopled: [Piece]) -> Code? {
  givers = Set.of(peopled.map(piece => piece.from))
  takers = Set.of(peopled.map(piece => piece.to))
  empty_givers = pieces.map(piece => piece.from).filter(code => not givers.has(code))
  empty_takers = pieces.map(piece => piece.to).filter(code => not takers.has(code))
  (empty_givers + empty_takers).min()
}

fn first_where_nobody_stays(peopled: [Piece]) -> Code? {
  takers = Set.of(peopled.map(piece => piece.to))
  keepers = Set.of(peopled.filter(piece => piece.from == piece.to).map(piece => piece.to))
  peopled.map(piece => piece.from).filter(code => takers.has(code) and not keepers.has(code)).min()
}

fn added_up(peopled: [Piece]) -> List<Flow> {
  var sums = Map<(Code, Code), Int>()
  for piece in peopled {
    sums.get_or_insert((piece.from, piece.to), 0) += piece.people
  }

  sums.keys().sorted().map(pair => Flow { from: pair.0, to: pair.1, amount: :people(sums[pair]) })
}
