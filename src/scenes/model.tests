// The whole service against a plain model, on generated actions.
import ../main
import ../office { Action }
import ../world
import ./trial { Trial, check_series, with_office }

with main

type Actions = List<Action> where it.size <= 24

test "after any corrections, removals and reports, the service agrees with a plain model" (
  actions: Actions,
) {
  set_time_limit(120s)
  with_office(() => {
    var trial = Trial {}
    for action in actions { trial.act(action) }
    for map_year in office.years { check_series(trial.model, map_year) }
  })
}

// A few reports, whose districts are picked from their year's map, and then an edit of the history.
// Actions that are drawn freely seldom put the two together.
data LateEdit {
  reported: [(office.SomeYear, world.Pick); 3],
  action: HistoryEdit,
  is_then_kept: Bool,
}

type HistoryEdit = Action where it is :record(_) | :correct(_, _) | :change_year(_, _) | :remove(_)

test "no edit of the history leaves a report standing for other ground than it was sent for" (
  first_changes: [office.Draft; 2],
  edits: [LateEdit; 8],
) {
  set_time_limit(120s)
  with_office(() => {
    var trial = Trial {}
    for draft in first_changes { trial.act(:record(draft)) }
    for late in edits {
      for (year, pick) in late.reported {
        map = trial.model.map_of(year)
        trial.submit(:north, year, [map[pick % map.size]], 100)
      }

      earlier = copy trial.model
      trial.act(late.action)
      expect trial.model.reshaped_since(earlier) == []

      // If it was refused, the geographer may send it again and keep the reports.
      if late.is_then_kept and trial.model.events() == earlier.events() {
        trial.keeps_reports = true
        trial.act(late.action)
        trial.keeps_reports = false
      }

      for (year, code) in earlier.counts.keys() { trial.withdraw(:north, year, code) }
    }
  })
}

type CopyingEdit = Action
  where it is :record_copy(_, _) | :correct_to_copy(_, _, _) | :change_year(_, _)

test "a copy of a change is refused just when it equals another, and the series is as if it weren't sent" (
  draft: office.Draft,
  edits: [(CopyingEdit, Bool); 6],
) {
  set_time_limit(120s)
  with_office(() => {
    var trial = Trial {}
    trial.act(:submit_all(:north, 2000, 1_000_000))
    for entry in draft.repeatable_entries() { trial.record(entry) }
    expect trial.ids.size == 2
    for how in office.Copying.all { trial.act(:record_copy(1, how)) }
    for (action, keeps_reports) in edits {
      trial.keeps_reports = keeps_reports
      trial.act(action)
    }

    check_series(trial.model, 2002)
  })
}
