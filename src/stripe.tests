import ./fixtures { ann }

fn stripe_of_two() -> Stripe {
  Stripe.new([Span { first: 0, size: 2 }, Span { first: 4, size: 2 }], ReservedSlots {})
}

test "each wholly free cluster is lent once, lowest first" {
  var stripe = stripe_of_two()
  expect stripe.lend(:general, :partly_used, 0) is none
  expect stripe.lend(:general, :wholly_free, 0)?.first == 0
  expect stripe.lend(:general, :wholly_free, 1)?.first == 4
  expect stripe.lend(:general, :wholly_free, 2) is none
}

test "a free in a lent cluster names the worker that has it" {
  var stripe = stripe_of_two()
  _ = stripe.lend(:general, :wholly_free, 7)
  expect stripe.free(0, ann, 1) == :lent(7)
  expect stripe.free(1, ann, 4) == :answered(:not_allocated)
}

test "a full cluster becomes partly used, and is wholly free only after its last free" {
  var stripe = stripe_of_two()
  var cluster = stripe.lend(:general, :wholly_free, 0) else panic("a new stripe has a free cluster")
  expect cluster.allocate(ann) == 0 and cluster.allocate(ann) == 1
  stripe.take_back(0, cluster)
  expect stripe.listings.general.wholly_free == Set.of([1])
    and stripe.listings.general.partly_used.is_empty()

  expect stripe.free(0, ann, 1) == :answered(:freed)
  expect stripe.listings.general.wholly_free == Set.of([1])
    and stripe.listings.general.partly_used == Set.of([0])

  expect stripe.free(0, ann, 0) == :answered(:freed)
  expect stripe.listings.general.wholly_free == Set.of([0, 1])
    and stripe.listings.general.partly_used.is_empty()
}

test "a cluster that comes back partly used is lent again with its holders" {
  var stripe = stripe_of_two()
  var cluster = stripe.lend(:general, :wholly_free, 0) else panic("a new stripe has a free cluster")
  expect cluster.allocate(ann) == 0
  stripe.take_back(0, cluster)

  var again = stripe.lend(:general, :partly_used, 1) else panic("the cluster was given back")
  expect again.allocate(ann) == 1
  expect stripe.lend(:general, :partly_used, 2) is none
}

test "a stripe is full only with nothing lent or free, and a free changes its stamp" {
  var stripe = Stripe.new([Span { first: 0, size: 1 }], ReservedSlots {})
  for stamp in 0..2 {
    expect stripe.full_stamp() is none
    var cluster = stripe.lend(:general, :wholly_free, 0) else panic("the cluster is free")
    expect cluster.allocate(ann) == 0
    expect stripe.full_stamp() is none

    stripe.take_back(0, cluster)
    expect stripe.full_stamp() == stamp
    expect stripe.free(0, ann, 0) == :answered(:freed)
  }
}

test "a huge page takes the cluster that would be lent next, which stays in the stripe" {
  var stripe = stripe_of_two()
  expect stripe.allocate_huge(:general, 2, ann) == Span { first: 0, size: 2 }
  expect stripe.allocate_huge(:general, 2, ann) == Span { first: 4, size: 2 }
  expect stripe.allocate_huge(:general, 2, ann) is none
  expect stripe.full_stamp() == 0

  expect stripe.free(1, ann, 4) == :answered(:freed)
  expect stripe.allocate_huge(:general, 2, ann) is none
  expect stripe.free(1, ann, 5) == :answered(:freed)
  expect stripe.allocate_huge(:general, 2, ann) == Span { first: 4, size: 2 }
}

test "a huge page passes over a short cluster, which keeps its turn" {
  var stripe = Stripe.new(
    [Span { first: 8, size: 1 }, Span { first: 0, size: 2 }, Span { first: 4, size: 2 }],
    ReservedSlots {},
  )

  expect stripe.allocate_huge(:general, 2, ann) == Span { first: 0, size: 2 }
  expect stripe.lend(:general, :wholly_free, 0)?.first == 8
  expect stripe.lend(:general, :wholly_free, 1)?.first == 4
}

// Of four clusters with two slots each, the middle two are reserved.
fn stripe_with_reserve() -> Stripe {
  spans = List.filled_by(4, number => Span { first: 2 * number, size: 2 })
  Stripe.new(spans, ReservedSlots { start: 2, end: 6 })
}

test "each zone lends only its own clusters, lowest first" {
  var stripe = stripe_with_reserve()
  for (zone, firsts) in [(Zone.general, [0, 6]), (Zone.reserved, [2, 4])] {
    expect stripe.can_lend(zone, :wholly_free)
    for first in firsts { expect stripe.lend(zone, :wholly_free, 0)?.first == first }
    expect not stripe.can_lend(zone, :wholly_free) and stripe.lend(zone, :wholly_free, 0) is none
  }
}

test "a reserved cluster is still reserved as its slots are freed" {
  var stripe = stripe_with_reserve()
  for first in [2, 4] {
    expect stripe.allocate_huge(:reserved, 2, ann)?.first == first
  }

  expect stripe.allocate_huge(:reserved, 2, ann) is none

  expect stripe.free(1, ann, 2) == :answered(:freed)
  expect stripe.can_lend(:reserved, :partly_used) and not stripe.can_lend(:general, :partly_used)

  expect stripe.free(1, ann, 3) == :answered(:freed)
  expect stripe.allocate_huge(:general, 2, ann)?.first == 0
  expect stripe.allocate_huge(:reserved, 2, ann)?.first == 2
}

test "a stripe isn't full while a reserved slot is free" {
  var stripe = stripe_with_reserve()
  for zone in [Zone.general, Zone.general, Zone.reserved, Zone.reserved] {
    expect stripe.full_stamp() is none
    expect stripe.allocate_huge(zone, 2, ann) is not none
  }

  expect stripe.full_stamp() is not none
  expect stripe.free(1, ann, 2) == :answered(:freed) and stripe.full_stamp() is none
}
