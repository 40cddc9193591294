// Which way an estimate is rounded.
import ../main
import ./bodies { redrawing }
import ./calls { series_on, submit }
import ./country { gia, nia, with_country }
import ./replies { figure_at, figures_in }

with main

test "each count is rounded alone, so small ones can all go the same way" {
  with_country("A B", later: "N P Q", () => {
    expect submit(nia(), 2019, [("A", 1), ("B", 1)]).status() == 204
    expect gia().post("/changes", redrawing(2020, "A>P 51, A>Q 49, B>P 51, B>Q 49")).status() == 201
    expect figures_in(series_on(2020), 0) == "P=~2 Q=~0"
    expect figure_at(series_on(2020), "national.0") == "2"
  })
}

test "the 18th place may settle equal remainders of unequal shares" {
  with_country("A B", later: "N P Q", () => {
    expect submit(nia(), 2019, [("A", 3)]).status() == 204
    expect gia().post("/changes", redrawing(2020, "A>P 5, A>Q 1")).status() == 201
    expect figures_in(series_on(2020), 0) == "B=? P=~2 Q=~1"
    expect gia().put("/changes/1", redrawing(2020, "A>P 1, A>Q 5")).status() == 204
    expect figures_in(series_on(2020), 0) == "B=? P=~1 Q=~2"
  })
}

// N gets 2/10 of A, and P gets 3/10 × 2/3, so a tie would go to N.
test "the 18th place may settle equal shares that come from unequal pieces" {
  with_country("A", later: "N P Q", () => {
    expect submit(nia(), 2019, [("A", 2)]).status() == 204
    for rows in ["A>A 5, A>N 2, A>P 3", "P>P 2, P>Q 1"] {
      expect gia().post("/changes", redrawing(2020, rows)).status() == 201
    }

    expect figures_in(series_on(2020), 0) == "A=~1 N=~0 P=~1 Q=~0"
  })
}
