// Lemmas for groups.stet.
part of groups

// A district that's there at the end was there at the start, or a change in between created it.
proof fn was_there_or_created(history: History, start: Int, end: Int, code: Code) {
  require 0 <= start <= end <= history.changes.size
  require is_there(history.first_map, history.changes, end, code)
  claim is_there(history.first_map, history.changes, start, code)
    or any at in start..end { gives_to(history.changes[at].flows, code) }
  decreases end
}

// If no flow leaves its group, no chain of flows does.
proof fn stays_in_group(
  numbers: Map<Code, Size>,
  changes: [Change],
  start: Int,
  end: Int,
  a: Code,
  b: Code,
) {
  require 0 <= start <= end <= changes.size
  require every at in start..end { stay_within(numbers, changes[at].flows) }
  claim if go_on_to(changes, start, end, a, b) or came_from(changes, start, end, a, b) {
    numbers.get(a) == numbers.get(b)
  }

  decreases end - start

  if start == end { return }
  stays_in_group(numbers, changes, start + 1, end, a, b)
  stays_in_group(numbers, changes, start, end - 1, a, b)
  prove every flow in changes[start].flows {
    if go_on_to(changes, start + 1, end, flow.to, b) { numbers.get(flow.to) == numbers.get(b) }
  } by {
    stays_in_group(numbers, changes, start + 1, end, flow.to, b)
  }

  prove every flow in changes[end - 1].flows {
    if came_from(changes, start, end - 1, flow.from, b) { numbers.get(flow.from) == numbers.get(b) }
  } by {
    stays_in_group(numbers, changes, start, end - 1, flow.from, b)
  }
}
