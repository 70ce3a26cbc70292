// Why counting can stop at the limit, and why checking each item checks all that it stands for.
part of schedule_entries

// One more list never makes fewer ways, since none is empty.
proof fn ways_only_grow(lists: [Intervals], count: Int) {
  require 0 <= count <= lists.size
  claim ways_to_pick(lists[..count]) <= ways_to_pick(lists)

  if count < lists.size { ways_only_grow(lists[..lists.size - 1], count) }
}

proof fn choices_only_grow(items: [Item], count: Int) {
  require 0 <= count <= items.size
  claim choices_in(items[..count]).size <= choices_in(items).size

  if count < items.size { choices_only_grow(items[..items.size - 1], count) }
}

proof fn all_choices_fit(items: [Item], flights: Flights) {
  require every item in items { item.fits(flights) }
  claim every choice in choices_in(items) {
    if choice is some(interval) { interval < flights }
  }

  if items.size > 0 { all_choices_fit(items[..items.size - 1], flights) }
}
