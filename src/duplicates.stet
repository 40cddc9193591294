// When two changes are the same one, entered twice.
import ./flows { Flow, is_unchanged, without_unchanged }
import ./history { RecordedChange }

spec fn moves(change: RecordedChange, flow: Flow) -> Bool {
  change.flows.has(flow) and not is_unchanged(change.flows, flow.to)
}

// They have the same year and kind, and move the same shares or head counts between the same
// districts.
spec fn are_equal(one: RecordedChange, other: RecordedChange) -> Bool {
  one.year == other.year
    and one.kind == other.kind
    and every flow: Flow { moves(one, flow) == moves(other, flow) }
}

// Whether `other` is another change that equals the change `id`, if that's still there.
pub spec fn is_duplicate(other: RecordedChange, changes: [RecordedChange], id: Int) -> Bool {
  edited = changes.first_where(change => change.id == id) else return false
  other.id != id and are_equal(edited, other)
}

// The lowest id of those. Other changes may equal each other, since old data can have duplicates.
pub fn first_of(changes: [RecordedChange], id: Int) -> Int? {
  claim if result is some(first) {
    any other in changes { other.id == first and is_duplicate(other, changes, id) }
  }

  claim every other in changes {
    if is_duplicate(other, changes, id) { result is some(first) and first <= other.id }
  }

  edited = try changes.first_where(change => change.id == id)
  changes.filter(other => other.id != id and is_same(edited, other)).map(other => other.id).min()
}

fn is_same(one: RecordedChange, other: RecordedChange) -> Bool {
  claim result == are_equal(one, other)

  one.year == other.year
    and one.kind == other.kind
    and Set.of(without_unchanged(one.flows)) == Set.of(without_unchanged(other.flows))
}
