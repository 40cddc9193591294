// A short history that scenes of several subjects share: a split, a merger and a transfer.
import ./bodies { merger, split, transfer }
import ./country { gia, with_country }

pub const split_of_a: Text = split(2018, "A", "A1 0.6, A2 0.4")
pub const merger_into_d: Text = merger(2020, "A2 0.25, B 0.75", "D")
const transfer_to_c: Text = transfer(2022, "D", "C", "0.1", "0.2")

// The districts that those changes need.
pub fn before_three_changes(scene: fn()) {
  with_country("A B C:south E:south", later: "A1 A2 D", scene)
}

pub fn after_three_changes(scene: fn()) {
  before_three_changes(() => {
    for change in [split_of_a, merger_into_d, transfer_to_c] {
      expect gia().post("/changes", change).status() == 201
    }

    scene()
  })
}
