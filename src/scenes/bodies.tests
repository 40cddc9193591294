// The JSON that describes each kind of change. Shares and head counts are given as text, so that a
// test can send malformed ones.
import json

// The parts are written like "A1 0.6, A2 0.4".
pub fn split(year: Int, from: Str, into: Str) -> Text {
  change("split", year).put("from", from).raw("into", parts(into)).finish()
}

pub fn merger(year: Int, from: Str, into: Str) -> Text {
  change("merger", year).raw("from", parts(from)).put("into", into).finish()
}

pub fn transfer(year: Int, from: Str, to: Str, of_from: Str = "0.1", of_to: Str = "0.1") -> Text {
  change("transfer", year)
    .put("from", from)
    .put("to", to)
    .raw("share_of_from", of_from)
    .raw("share_of_to", of_to)
    .finish()
}

// The rows are written like "A>A 6000, A>N 3000".
pub fn redrawing(year: Int, rows: Str) -> Text {
  change("redrawing", year).raw("pieces", pieces(rows)).finish()
}

fn change(kind: Str, year: Int) -> json.Writer { json.object().put("kind", kind).put("year", year) }

fn parts(shares: Str) -> Text {
  json_list(shares.split_text(", ").map(part => {
    [district, share] = part.words().list() else panic("a part is a district and its share")
    json.object().put("district", district).raw("share", share).finish()
  }))
}

pub fn pieces(rows: Str) -> Text {
  json_list(rows.split_text(", ").filter(row => not row.is_empty()).map(row => {
    [from, to, people] =
      row.replace(">", " ").words().map(word => Text(word)) else panic("a row has three parts")
    json.object().put("from", from).put("to", to).raw("people", people).finish()
  }))
}

pub fn json_list(items: [Text]) -> Text { "[{items.join(",")}]" }
