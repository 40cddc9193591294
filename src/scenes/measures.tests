// Adding and renaming measures.
import json
import server/scenarios { Reply }
import ../main
import ./calls { series_on, submit }
import ./country { admin, nia, with_country }
import ./replies { figures_in }

with main

fn rename_visits(name: Str) -> Reply {
  admin().put("/measures/visits", json.object().put("name", name).finish())
}

test "a measure can be renamed to 1 to 200 characters, and keeps its reports" {
  with_country("A B", later: "N P Q", () => {
    expect submit(nia(), 2019, [("A", 1000), ("B", 1000)]).status() == 204
    longest = "é".repeat(200)
    expect rename_visits(longest).status() == 204
    expect rename_visits("").status() == 400 and rename_visits("é".repeat(201)).status() == 400

    listed = admin().get("/measures")
    expect listed.int_at("measures.size") == 2 and listed.text_at("measures.0.code") == "births"
    expect listed.text_at("measures.1.code") == "visits"
    expect listed.text_at("measures.1.name") == longest
    expect figures_in(series_on(2020), 0) == "A=1000 B=1000"
  })
}
