// Short ways for tests to write a change.
import ./descriptions { Description, Merger, Part, Split, Transfer }
import ./history { Change }
import ./redrawings { Piece, Redrawing }
import ./terms { Code, People, Share, Year }

fn change_of(change: Description) -> Change {
  Change { year: change.year(), flows: change.flows() }
}

fn parts_of(shares: [(Code, Share)]) -> List<Part> {
  shares.map(((district, share)) => Part { district, share })
}

pub fn split(year: Year, from: Code, into: [(Code, Share)]) -> Change {
  change_of(:split(Split { year, from, into: parts_of(into) }))
}

pub fn merger(year: Year, from: [(Code, Share)], into: Code) -> Change {
  change_of(:merger(Merger { year, from: parts_of(from), into }))
}

pub fn transfer(year: Year, from: Code, to: Code, of_from: Share, of_to: Share) -> Change {
  change_of(:transfer(Transfer { year, from, to, share_of_from: of_from, share_of_to: of_to }))
}

pub fn redrawing(year: Year, rows: [(Code, Code, People)]) -> Change {
  pieces = rows.map(((from, to, people)) => Piece { from, to, people })
  change_of(:redrawing(Redrawing { year, pieces }))
}
