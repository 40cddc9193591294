// Reads replies into short texts that a test can compare.
import json
import server/scenarios { Reply }
import ../office
import ../terms { Code }
import ./country { admin }

// Such as "409 not_on_map A".
pub fn refusal(reply: Reply) -> Text {
  "{reply.status()} {reply.text_at("code")} {reply.text_at("district")}"
}

pub fn listed_reports(reply: Reply) -> List<office.Listed> {
  expect reply.status() == 409 and reply.text_at("code") == "reshaped_reports"
  json.decode_strict<List<office.Listed>>(reply.json_at("reports"))
}

// Such as "B 2020-2021, P 2023-2023".
pub fn in_question(reply: Reply) -> Text {
  listed_reports(reply).map(each => "{each.district} {each.first_year}-{each.last_year}").join(", ")
}

// The id of the change that a refused one would have equaled.
pub fn duplicated(reply: Reply) -> Int {
  expect reply.status() == 409 and reply.text_at("code") == "duplicate_change"
  reply.int_at("id")
}

pub fn map_of(year: Int) -> Text {
  reply = admin().get("/maps/{year}")
  List.filled_by(reply.int_at("districts.size"), i => reply.text_at("districts.{i}.code")).join(" ")
}

// One year's figures, such as "A1=~601 D=? E=0", where ~ marks an estimate and ? a gap.
pub fn figures_in(reply: Reply, year_at: Int) -> Text {
  shown = List.filled_by(reply.int_at("districts.size"), i => {
    "{reply.text_at("districts.{i}.code")}={figure_at(reply, "districts.{i}.series.{year_at}")}"
  })

  shown.join(" ")
}

pub fn figure_at(reply: Reply, path: Str) -> Text {
  count = reply.json_at("{path}.count")
  expect (count == "null") == (reply.json_at("{path}.is_complete") == "false")
  mark = if reply.json_at("{path}.is_estimate") == "true" { "~" } else { "" }
  "{mark}{count.replace("null", "?")}"
}

// Such as `110 []`, or `? ["B"]` if B's report is missing.
pub fn national_figure(year: Int) -> Text {
  reply = admin().get("/measures/visits/series?from={year}&to={year}")
  "{figure_at(reply, "national.0")} {reply.json_at("national.0.missing")}"
}

// Each group's districts in 2019 and in 2020, such as "A=P B+C=N".
pub fn groups_in(reply: Reply) -> Text {
  shown = List.filled_by(reply.int_at("groups.size"), i => {
    years =
      [0, 1].map(at => json.decode<List<Code>>(reply.json_at("groups.{i}.series.{at}.districts")))
    years.map(codes => codes.join("+")).join("=")
  })

  shown.join(" ")
}

// Each region's figures, year by year, such as "north=30,~36 south=5,?".
pub fn regions_in(reply: Reply) -> Text {
  shown = List.filled_by(reply.int_at("regions.size"), i => {
    path = "regions.{i}.series"
    years = List.filled_by(reply.int_at("{path}.size"), at => figure_at(reply, "{path}.{at}"))
    "{reply.text_at("regions.{i}.region")}={years.join(",")}"
  })

  shown.join(" ")
}
