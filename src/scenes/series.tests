// A series' figures, its groups and its query.
import sim
import ../main
import ./bodies { split, transfer }
import ./calls { submit, unchecked_write }
import ./country { admin, ana, gia, nia, sam, with_country }
import ./replies { figure_at, figures_in }
import ./three_changes { after_three_changes }

with main

// Every district has reported for 2017 and 2022, and all but B for 2018.
fn with_statistics(scene: fn()) {
  after_three_changes(() => {
    expect submit(nia(), 2017, [("A", 1001), ("B", 500)]).status() == 204
    expect submit(nia(), 2018, [("A1", 620), ("A2", 410)]).status() == 204
    expect submit(nia(), 2022, [("A1", 700), ("D", 1000)]).status() == 204
    for year in [2017, 2018, 2022] {
      expect submit(sam(), year, [("C", 300), ("E", 0)]).status() == 204
    }

    scene()
  })
}

test "a series is on its last year's map, unless another is chosen" {
  with_statistics(() => {
    latest = ana().get("/measures/visits/series?from=2017&to=2022")
    expect latest.int_at("map") == 2022 and latest.int_at("national.size") == 6
    expect figure_at(latest, "national.0") == "1801"
    expect figures_in(latest, 0) == "A1=~601 C=~390 D=~810 E=0"
    expect figures_in(latest, 5) == "A1=700 C=300 D=1000 E=0"

    earliest = ana().get("/measures/visits/series?from=2022&to=2022&map=2017")
    expect figure_at(earliest, "national.0") == "2000"
    expect figures_in(earliest, 0) == "A=~965 B=~795 C=~240 E=0"
  })
}

test "a missing report leaves a gap in just the figures that draw on it" {
  with_statistics(() => {
    reply = ana().get("/measures/visits/series?from=2018&to=2019&map=2022")
    expect figures_in(reply, 0) == "A1=620 C=~? D=~? E=0"
    expect reply.json_at("districts.2.series.0.missing") == `["B"]`
    expect reply.json_at("national.0")
      == `{"year":2018,"count":null,"is_estimate":false,"is_complete":false,"missing":["B"]}`
    expect figures_in(reply, 1) == "A1=? C=~? D=~? E=?"
  })
}

test "a series comes with the smallest groups for its years, whatever the map" {
  with_statistics(() => {
    all_years = ana().get("/measures/visits/series?from=2017&to=2022")
    expect all_years.int_at("groups.size") == 2
    expect all_years.json_at("groups.0.series.0.districts") == `["A","B","C"]`
    expect all_years.json_at("groups.0.series.5.districts") == `["A1","C","D"]`
    expect [0, 1, 5].map(at => figure_at(all_years, "groups.0.series.{at}"))
      == ["1801", "?", "2000"]

    two_years = ana().get("/measures/visits/series?from=2017&to=2018&map=2022")
    expect two_years.int_at("groups.size") == 4
    expect two_years.json_at("groups.0.series.1.districts") == `["A1","A2"]`
    expect [0, 1, 2, 3].map(at => figure_at(two_years, "groups.{at}.series.1"))
      == ["1030", "?", "300", "0"]
  })
}

test "a series follows a corrected share, and keeps measures apart" {
  with_statistics(() => {
    evenly = split(2018, "A", "A1 0.5, A2 0.5")
    expect gia().put("/changes/1", evenly).status() == 204

    query = "series?from=2017&to=2017&map=2018"
    expect figures_in(ana().get("/measures/visits/{query}"), 0) == "A1=~501 A2=~500 B=500 C=300 E=0"
    expect figures_in(ana().get("/measures/births/{query}"), 0) == "A1=~? A2=~? B=? C=? E=?"
  })
}

test "a series fails rather than leave out a report that was put off the map by hand" {
  with_statistics(() => {
    expect unchecked_write("update report set year = 2018 where district = 'A'") == "saved"
    sim.allow_panics(1)
    expect ana().get("/measures/visits/series?from=2018&to=2018").status() == 500
    expect ana().get("/measures/visits/series?from=2022&to=2022").status() == 200
  })
}

test "a map with no districts has no series, and not a national total of 0" {
  with_country("", later: "A", () => {
    reply = admin().get("/measures/visits/series?from=2017&to=2018")
    expect reply.status() == 409 and reply.text_at("code") == "empty_map"
  })
}

// ## The query

test "a series needs a measure, and up to 100 years in order" {
  with_statistics(() => {
    expect ana().get("/measures/vists/series?from=2017&to=2017").status() == 404
    expect ana().get("/measures/visits/series?from=1923&to=2022").int_at("national.size") == 100
    for query in [
      "from=1922&to=2022", "from=2018&to=2017", "from=2017", "from=2017&to=2017&map=17",
    ] {
      expect ana().get("/measures/visits/series?{query}").status() == 400
    }
  })
}

fn field_at_fault(query: Str) -> Text {
  reply = admin().get("/measures/visits/series?{query}")
  expect reply.status() == 400
  reply.text_at("field")
}

test "a slip in a series' query is refused, and doesn't give another map" {
  with_country("A B C", later: "N P Q", () => {
    expect submit(nia(), 2019, [("A", 1000), ("B", 1000)]).status() == 204
    expect gia().post("/changes", transfer(2020, "A", "B", "0.5", "0.5")).status() == 201
    for (more, map_year) in [("", 2020), ("&", 2020), ("&map=2019", 2019), ("&m%61p=2019", 2019)] {
      expect gia().get("/measures/visits/series?from=2019&to=2020{more}").int_at("map") == map_year
    }

    for (slip, field) in [
      ("Map=2019", "Map"),
      ("mpa=2019", "mpa"),
      ("map=", "map"),
      ("map", "map"),
    ] {
      expect field_at_fault("from=2019&to=2020&{slip}") == field
    }
  })
}

type UnknownName = Text where it.size <= 200 and it is not "from" | "to" | "map"

test "a series passes over no part of its query, and names the part that it can't use" (
  drawn: [UnknownName; 3],
) {
  with_country("A B C", later: "N P Q", () => {
    parts: List<Text> = ["from=2019", "to=2020", "map=2019"]
    for at, name in ["from", "to", "map"] {
      others = parts.filter(part => part != parts[at]).join("&")
      for empty in ["{name}", "{name}=", "{name}=&{parts[at]}", "{parts[at]}&{name}="] {
        expect field_at_fault("{others}&{empty}") == name
      }

      misspelled: List<Text> = ["", name.upper_ascii(), "{name} ", "{name}[]", "{name}.year"]
      for unknown in misspelled + drawn.map(text => Text(text)) {
        sent = unknown.bytes.percent_encode()
        expect field_at_fault("{sent}=2019&{others}") == unknown
        expect field_at_fault("{parts.join("&")}&{sent}=") == unknown
      }
    }
  })
}

test "an unknown name is refused before any other fault in the query" {
  with_country("A B", later: "N P Q", () => {
    reply = ana().get("/measures/visits/series?from=2020&to=2019&x=1")
    expect reply.status() == 400 and reply.text_at("code") == "unknown_parameter"
    expect reply.text_at("field") == "x"
  })
}
