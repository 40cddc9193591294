// The register of districts.
import server/test_db
import ../main
import ./calls { register, submit }
import ./country { admin, ana, gia, nia, sam, with_country }
import ./replies { map_of, national_figure }
import ./three_changes { after_three_changes }

with main

test "a geographer registers districts, all or none" {
  with_country("", () => {
    expect register(gia(), ["A", "B"]).int_at("added") == 2
    expect register(gia(), ["C", "A"]).status() == 409
    expect register(gia(), ["C", "C"]).status() == 409
    expect register(gia(), ["C", "no spaces"]).status() == 400
    expect gia().put("/districts/A", `{"name": "a\u0000b", "region": "north"}`).status() == 400
    expect register(ana(), ["C"]).status() == 403
    expect register(admin(), ["C"]).status() == 403
    expect test_db.rows("select code from district").size == 2
  })
}

test "a district can be renamed or given to another region, and removed if nothing names it" {
  after_three_changes(() => {
    expect gia().put("/districts/E", `{"name": "East", "region": "north"}`).status() == 204
    expect gia().get("/maps/2017").text_at("districts.3.name") == "East"
    expect submit(sam(), 2017, [("E", 1)]).status() == 403
    expect submit(nia(), 2017, [("E", 1)]).status() == 204

    expect gia().delete("/districts/A").status() == 409
      and gia().delete("/districts/E").status() == 409
    expect nia().delete("/measures/visits/reports/2017/E").status() == 204
    expect gia().delete("/districts/E").status() == 204 and map_of(2017) == "A B C"
  })
}

test "removing a district that never reported closes its gaps, and registering it opens them" {
  with_country("A B", later: "N P Q", () => {
    expect submit(nia(), 2019, [("A", 10)]).status() == 204
    expect national_figure(2019) == `? ["B"]`
    expect gia().delete("/districts/B").status() == 204
    expect national_figure(2019) == "10 []"
    expect register(gia(), ["B"]).status() == 201
    expect national_figure(2019) == `? ["B"]`
  })
}
