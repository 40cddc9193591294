// The regions' totals in a series.
import ../main
import ./bodies { merger, redrawing, split }
import ./calls { move_district, series_on, submit }
import ./country { admin, ana, gia, nia, sam, with_country }
import ./replies { figures_in, regions_in }

with main

test "a series has each region's total, and a district that's moved takes all of its years along" {
  with_country("A B C:south", later: "M:south E:east", () => {
    for (year, a, b, c) in [(2019, 10, 20, 5), (2020, 11, 0, 0)] {
      expect submit(nia(), year, [("A", a), ("B", b)]).status() == 204
      expect submit(sam(), year, [("C", c)]).status() == 204
    }

    expect regions_in(series_on(2020)) == "north=30,11 south=5,0"
    expect series_on(2020).json_at("regions.0.series.0")
      == `{"year":2019,"count":30,"is_estimate":false,"is_complete":true,"missing":[]}`

    move_district("B", "West")
    for client in [admin(), gia(), sam(), ana()] {
      expect regions_in(client.get("/measures/visits/series?from=2019&to=2020"))
        == "West=20,0 north=10,11 south=5,0"
    }
  })
}

test "a region's districts are those of the chosen map, in every year" {
  with_country("A B C:south", later: "M:south E:east", () => {
    expect gia().post("/changes", merger(2020, "B 0.8, C 0.2", "M")).status() == 201
    expect submit(nia(), 2019, [("A", 10), ("B", 20)]).status() == 204
    expect submit(sam(), 2019, [("C", 5)]).status() == 204
    expect submit(nia(), 2020, [("A", 12)]).status() == 204
    expect submit(sam(), 2020, [("M", 30)]).status() == 204
    expect regions_in(series_on(2020)) == "north=10,12 south=25,30"
    expect regions_in(series_on(2019)) == "north=30,~36 south=5,~6"
  })
}

test "a region's estimate is the sum of its districts' rounded numbers" {
  with_country("A B C:south", later: "M:south E:east", () => {
    expect gia().post("/changes", redrawing(2020, "A>A 2, A>E 1, B>B 2, B>E 1")).status() == 201
    expect submit(nia(), 2019, [("A", 10), ("B", 10)]).status() == 204
    expect submit(sam(), 2019, [("C", 5)]).status() == 204
    path = "/measures/visits/series?from=2019&to=2019"
    expect regions_in(gia().get("{path}&map=2020")) == "east=~6 north=~14 south=5"
    expect regions_in(gia().get("{path}&map=2019")) == "north=20 south=5"
  })
}

test "a region's total may be over the most that a district can report" {
  with_country("A B C:south", later: "M:south E:east", () => {
    expect submit(nia(), 2019, [("A", 1_000_000_000_000), ("B", 1_000_000_000_000)]).status() == 204
    expect submit(sam(), 2019, [("C", 1)]).status() == 204
    expect regions_in(gia().get("/measures/visits/series?from=2019&to=2019&map=2020"))
      == "north=2000000000000 south=1"
  })
}

test "a region that has all the parts of a divided count is exact, until one is moved out" {
  with_country("A B C:south", later: "M:south E:east", () => {
    move_district("E", "north")
    expect gia().post("/changes", split(2020, "A", "A 0.6, E 0.4")).status() == 201
    expect submit(nia(), 2019, [("A", 11), ("B", 20)]).status() == 204
    expect figures_in(series_on(2020), 0) == "A=~7 B=20 C=? E=~4"
    expect regions_in(series_on(2020)) == "north=31,? south=?,?"

    move_district("E", "east")
    expect regions_in(series_on(2020)) == "east=~4,? north=~27,? south=?,?"
  })
}

test "a region that draws on missing reports has no number, and names each once, in order" {
  with_country("A B C:south", later: "M:south E:east", () => {
    expect gia().post("/changes", redrawing(2020, "A>A 1, A>M 1, C>C 1, C>M 1")).status() == 201
    expect submit(nia(), 2019, [("B", 20)]).status() == 204
    reply = series_on(2020)
    expect regions_in(reply) == "north=~?,? south=~?,?"
    expect reply.json_at("regions.0.series.0.missing") == `["A"]`
    expect reply.json_at("regions.1.series.0.missing") == `["A","C"]`
  })
}
