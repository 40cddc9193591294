// When two changes are the same one, entered twice.
import ./atlas { RecordedChange }
import ./redrawing { Flow }
import ./reshaping { is_unchanged }

spec fn moves(change: RecordedChange, flow: Flow) -> Bool {
  change.flows.has(flow) and not is_unchanged(change.flows, flow.to)
}

// They have the same year and kind, and move the same shares or head counts between the same
// districts.
spec fn are_equal(one: RecordedChange, other: RecordedChange) -> Bool {
  one.year == other.year
    and one.kind == other.kind
    and every flow: Flow { moves(one, flow) == moves(other, flow) }
}

// Whether `other` is another change that equals the change `id`, if that's still there.
pub spec fn is_duplicate(other: RecordedChange, changes: [RecordedChange], id: Int) -> Bool {
  edited = changes.first_where(change => change.id == id) else return false
  other.id != id and are_equal(edited, other)
}
