// The database's own rule, which holds even for a write that skips the routes' checks.
import sql
import ../main
import ./calls { unchecked_write }
import ./three_changes { after_three_changes }

with main

test "no write can save shares that don't add up to 1" {
  after_three_changes(() => {
    uneven: List<Sql> = [
      "update flow set share_of_from = 0.600001 where to_district = 'A1'",
      "update flow set share_of_to = 0.749999 where from_district = 'B'",
      "delete from flow where from_district = 'D' and to_district = 'C'",
      "delete from flow where change_id = 3",
      "insert into boundary_change (year, kind) values (2030, 'split')",
    ]

    for statement in uneven { expect unchecked_write(statement).contains("shares_add_up") }
    expect unchecked_write("update flow set share_of_from = 0.5 where change_id = 1") == "saved"
  })
}

test "no write can get around that rule by a head count" {
  after_three_changes(() => {
    mixed: List<Sql> = [
      "insert into flow values (1, 'A', 'D', null, null, 5)",
      "update flow set share_of_from = null, share_of_to = null, people = 5",
      "update boundary_change set kind = 'redrawing'",
    ]

    for statement in mixed { expect unchecked_write(statement).contains("shares_add_up") }

    halfway: List<Sql> = ["update flow set people = 5", "update flow set share_of_to = null"]
    for statement in halfway { expect unchecked_write(statement) == "a value is invalid" }
  })
}
