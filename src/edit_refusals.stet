// How a refused edit of the history is worded for the geographer.
import error
import json
import ./descriptions
import ./redrawings
import ./refusals { about_district }
import ./terms { Code, Year }

// ## A change that's malformed

pub fn of_description(fault: descriptions.Fault) -> error.Error {
  error.bad_request(explain(fault), code: "{fault}")
}

table explain(fault: descriptions.Fault) -> error.Sentence {
  :too_few_parts        => "a split or a merger needs at least two parts"
  :repeated_district    => "a district is listed twice"
  :shares_do_not_add_up => "the shares must add up to exactly 1"
  :nobody_stays         => "a transfer's shares must be less than 1"
}

pub fn of_table(fault: redrawings.Fault) -> error.Error {
  match fault {
    :too_many_people =>
      error.bad_request("a redrawing has at most 10^10 people", code: "too_many_people")
    :no_people(district) => about_district(
      error.bad_request("a district has no people on a side that names it", code: "no_people"),
      district,
    )
    :nobody_stays(district) => about_district(
      error.bad_request(
        "a district that goes on must keep some of its people",
        code: "nobody_stays",
      ),
      district,
    )
    :nothing_changes => error.bad_request("no district changes", code: "nothing_changes")
  }
}

// ## A change that doesn't fit what's stored

pub fn unknown_district(district: Code) -> error.Error {
  about_district(error.conflict("register the district first", code: "unknown_district"), district)
}

pub fn stranded_report(district: Code, year: Year) -> error.Error {
  refusal = error.conflict("a report for {year} would be off the map", code: "stranded_report")
  about_district(refusal, district)
}

pub fn duplicate_change(other_id: Int) -> error.Error {
  refusal = error.conflict("that change is already recorded", code: "duplicate_change")
  refusals.with_json(refusal, "id", json.encode(other_id))
}

pub fn reshaped_reports(take reports_as_json: Text) -> error.Error {
  refusal = error.conflict(
    "some reports may be for another shape of their district",
    code: "reshaped_reports",
  )
  refusals.with_json(refusal, "reports", reports_as_json)
}
