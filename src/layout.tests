test "clusters are dealt to the stripes in turn, and the last may be short" {
  layout = Layout { slots: 10, cluster_size: 4, stripes: 2 }
  expect layout.cluster_count() == 3
  expect layout.spans_in(0) == [Span { first: 0, size: 4 }, Span { first: 8, size: 2 }]
  expect layout.spans_in(1) == [Span { first: 4, size: 4 }]
}

test "every slot is in exactly one cluster, which is at the slot's home" {
  layout = Layout { slots: each(1..14), cluster_size: each(1..6), stripes: each(1..5) }
  var seen = List<Int>()
  for stripe in 0..layout.stripes {
    for index, span in layout.spans_in(stripe) {
      for slot in span.first..span.first + span.size {
        expect layout.home_of(slot) == Home { stripe, index }
        seen.push(slot)
      }
    }
  }

  expect seen.sorted() == List.filled_by(layout.slots, slot => slot)
}

// Returns the first slot of each reserved cluster, where clusters have 4 slots.
fn reserved_firsts(slots: Count, reserved: Size) -> List<Slot> {
  layout = Layout { slots, cluster_size: 4, stripes: 1, reserved_clusters: reserved }
  firsts = layout.spans_in(0).map(span => span.first)
  firsts.filter(first => layout.reserved_slots().zone_of(first) is :reserved)
}

test "the highest full-sized clusters are reserved, and never the short one" {
  slots = each(12, 13, 15)
  expect reserved_firsts(slots, 0) == []
  expect reserved_firsts(slots, 1) == [8]
  expect reserved_firsts(slots, 2) == [4, 8]
  expect reserved_firsts(slots, 3) == [0, 4, 8]
  expect reserved_firsts(3, 0) == []
}
