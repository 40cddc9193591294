// Such as "A>A 6, A>N 4", for rows that are written in the same way.
fn summed(rows: Str) -> Text {
  pieces: List<Piece> = rows.split_text(", ").map(row => {
    [from, to, people] =
      row.replace(">", " ").words().map(word => Text(word)) else panic("a row has three parts")
    Piece { from, to, people: people.to_int() else panic("a row ends with a number") }
  })

  flows_of(pieces).map(flow => "{flow.from}>{flow.to} {flow.proportion()}").join(", ")
}

test "a pair's pieces are added together, and one with no people is left out" {
  expect summed("B>B 900, A>N 200, A>A 600, A>N 200, A>B 0, A>A 0") == "A>A 600, A>N 400, B>B 900"
  expect summed("a>P 1, B>P 1, A.1>P 1, A>Q 1") == "A>Q 1, A.1>P 1, B>P 1, a>P 1"
}

test "a table has up to 10^10 people, counting its unchanged districts'" {
  expect summed("A>N 9999999999, A>N 1") == "A>N 10000000000"
  expect summed("A>N 10000000000, B>B 1") fails :too_many_people
}

test "a district needs people on each side that names it" {
  expect summed("A>A 5, A>N 0") fails :no_people("N")
  expect summed("A>N 5, B>N 0") fails :no_people("B")
  expect summed("A>N 5, A>A 0") fails :no_people("A")
  expect summed("A>B 5, B>B 0") fails :no_people("B")
  expect summed("D>P 0, D>B 0, C>P 0") fails :no_people("B")
}

test "a district that's on both sides keeps some of its own people" {
  expect summed("B>A 5, A>B 5") fails :nobody_stays("A")
  expect summed("A>B 5, B>N 5, B>B 0") fails :nobody_stays("B")
  expect summed("A>B 5, B>N 5, B>B 1") == "A>B 5, B>B 1, B>N 5"
}

test "some district has to change" {
  expect flows_of([]) fails :nothing_changes
  expect summed("A>A 5, A>B 0, B>B 5") fails :nothing_changes
}

test "of several faults, the earlier kind is reported, whatever its district" {
  expect summed("A>B 10000000000, B>A 5, Z>Z 0") fails :too_many_people
  expect summed("A>B 5, B>A 5, Z>Z 0") fails :no_people("Z")
  expect summed("A>A 0") fails :no_people("A")
}

type FewPeople = Int where 0 <= it <= 3
data Ward { from: Letter, to: Letter, people: [FewPeople; 2], places: [u8; 2] }
type Letter = a | b | c | d

fn outcome(pieces: [Piece]) -> Text {
  flows = flows_of(pieces) catch fault { return "{fault}" }
  "{flows}"
}

test "neither the order of the rows nor how a pair is spread over them matters" (
  wards: List<Ward>,
) {
  whole =
    wards.map(ward => Piece { from: ward.from.name, to: ward.to.name, people: ward.people.sum() })
  var scattered = List<(u8, Piece)>()
  for at, ward in wards {
    for half in 0..2 {
      scattered.push((ward.places[half], Piece { ..copy whole[at], people: ward.people[half] }))
    }
  }

  expect outcome(scattered.sorted_by(row => row.0).map(row => copy row.1)) == outcome(whole)
}
