// One stripe of the shared pool. It keeps its clusters while no cache has them, and knows which
// cache has each of the others.
import ./cluster { Caller, Cluster, Freeing, Usage, cluster_follows_free }
import ./layout { Count, ReservedSlots, Slot, Span, Zone }
import ./snapshot { ClusterView, Place, usage_of }

pub type Entry = pooled(Cluster) | lent(worker: Size)

// The kinds of cluster that are worth lending, best first.
pub type Want = wholly_free | partly_used

// The answer to a free, from a stripe or a cache that may not have the slot's cluster.
pub type Lookup = answered(Freeing) | lent(worker: Size)

// The pooled clusters of one zone that have a slot to give, by their indexes in the stripe.
type Listing {
  wholly_free: Set<Int> = Set(),
  partly_used: Set<Int> = Set(),
  turn: Size = 0,  // the position in `partly_used` that was lent last
}

// The zones are listed apart, so that passing over one takes no time and keeps the other's order.
type Listings { general: Listing = Listing {}, reserved: Listing = Listing {} }

pub type Stripe {
  pub readonly entries: List<Entry>,
  pub readonly reserved_slots: ReservedSlots,
  listings: Listings,
  lent: Size = 0,                // the clusters that are in caches now
  pub readonly stamp: Size = 0,  // the frees that have changed a cluster's usage
}
  claim @listings.general.is_right_for(@entries, @reserved_slots, :general)
  claim @listings.reserved.is_right_for(@entries, @reserved_slots, :reserved)
  claim @lent == @entries.count(entry => entry is :lent(_))
  claim every method { @reserved_slots == old @reserved_slots }

  // A stripe that's full twice, with the same stamp, was full all the time in between.
  claim every method {
    @stamp >= old @stamp
      and if is_full(old @entries) and @stamp == old @stamp { identical(self, old self) }
  }

// A cluster is counted as wholly free exactly when it's in the pool and nobody holds any of it, and
// then just in its own zone.
spec fn Listing.is_right_for(
  self,
  entries: [Entry],
  reserved_slots: ReservedSlots,
  zone: Zone,
) -> Bool {
  every index, entry in entries {
    @wholly_free.has(index) == (is_wholly_free(entry) and is_in(entry, reserved_slots, zone))
      and @partly_used.has(index) == (is_partly_used(entry) and is_in(entry, reserved_slots, zone))
  }
    and every index in @wholly_free { 0 <= index < entries.size }
    and every index in @partly_used { 0 <= index < entries.size }
}

pub spec fn is_in(entry: Entry, reserved_slots: ReservedSlots, zone: Zone) -> Bool {
  entry is :pooled(cluster) and reserved_slots.zone_of(cluster.first) == zone
}

spec fn is_wholly_free(entry: Entry) -> Bool {
  entry is :pooled(cluster) and every holder in cluster.holders { holder is none }
}

spec fn is_partly_used(entry: Entry) -> Bool {
  entry is :pooled(cluster)
    and 0 < cluster.holders.count(holder => holder is none) < cluster.holders.size
}

pub spec fn is_wanted(entry: Entry, want: Want) -> Bool {
  match want {
    :wholly_free => is_wholly_free(entry)
    :partly_used => is_partly_used(entry)
  }
}

pub spec fn is_whole(entry: Entry, size: Int) -> Bool {
  is_wholly_free(entry) and entry is :pooled(cluster) and cluster.holders.size == size
}

pub spec fn is_held_by(entry: Entry, caller: Caller) -> Bool {
  entry is :pooled(cluster) and every holder in cluster.holders { holder == caller }
}

// Whether none of the clusters is lent, and every one of their slots is held.
pub spec fn is_full(entries: [Entry]) -> Bool {
  every entry in entries {
    entry is :pooled(cluster) and every holder in cluster.holders { holder is not none }
  }
}

// Whether every cluster but the one at `index` is as it was.
spec fn same_except(before: [Entry], after: [Entry], index: Int) -> Bool {
  after.size == before.size
    and every i in 0..after.size { i == index or identical(after[i], before[i]) }
}

pub fn Stripe.new(spans: [Span], reserved_slots: ReservedSlots) -> Stripe {
  claim result.entries.size == spans.size and result.reserved_slots == reserved_slots
  claim every entry in result.entries { is_wholly_free(entry) }
  claim every index, span in spans {
    result.entries[index] is :pooled(cluster)
      and cluster.first == span.first
      and cluster.holders.size == span.size
  }

  // These are lent from the end, so a new device fills from its start.
  var listings = Listings {}
  for index, span in reverse spans {
    invariant every zone: Zone {
      listings.of(zone).partly_used.is_empty() and every i: Int {
        listings.of(zone).wholly_free.has(i)
          == (index <= i < spans.size and reserved_slots.zone_of(spans[i].first) == zone)
      }
    }

    listings.of(reserved_slots.zone_of(span.first)).wholly_free.add(index)
  }

  entries = spans.map(span => Entry.pooled(Cluster.new(span)))
  Stripe { entries, reserved_slots, listings }
}

// If the stripe is full, returns a number that will be larger once it has stopped being so.
pub fn Stripe.full_stamp(self) -> Size? {
  claim result == if is_full(@entries) { some(@stamp) } else { none }

  is_none_listed = @listings.general.is_empty() and @listings.reserved.is_empty()
  if @lent == 0 and is_none_listed { @stamp } else { none }
}

pub fn Stripe.can_lend(self, zone: Zone, want: Want) -> Bool {
  claim result == any entry in @entries {
    is_wanted(entry, want) and is_in(entry, @reserved_slots, zone)
  }

  match want {
    :wholly_free => not @listings.of(zone).wholly_free.is_empty()
    :partly_used => not @listings.of(zone).partly_used.is_empty()
  }
}

// Gives up a cluster of this kind to a worker's cache.
pub fn Stripe.lend(edit self, zone: Zone, want: Want, worker: Size) -> Cluster? {
  claim (result is not none) == any entry in old @entries {
    is_wanted(entry, want) and is_in(entry, @reserved_slots, zone)
  }

  claim if result is none { identical(self, old self) }

  // The stripe keeps no copy of the cluster, and notes who has it.
  claim if result is some(cluster) {
    any i in 0..@entries.size {
      identical((old @entries)[i], :pooled(cluster))
        and identical(@entries[i], :lent(worker))
        and same_except(old @entries, @entries, i)
    }
  }

  claim if result is some(cluster) {
    is_wanted(:pooled(cluster), want) and @reserved_slots.zone_of(cluster.first) == zone
  }

  edit listing = @listings.of(zone)
  index = match want {
    :wholly_free => {
      if listing.wholly_free.is_empty() { return none }
      listing.wholly_free.key_at(listing.wholly_free.size - 1)
    }
    :partly_used => {
      if listing.partly_used.is_empty() { return none }

      // Taking turns gives each cluster time to gather free slots. The newest has only one.
      listing.turn = (listing.turn + 1) % listing.partly_used.size
      listing.partly_used.key_at(listing.turn)
    }
  }

  listing.relist(index, none)
  @lent += 1
  :pooled(cluster) =
    replace(edit @entries[index], :lent(worker)) else panic("a listed cluster is lent")
  cluster
}

pub fn Stripe.take_back(edit self, index: Size, take cluster: Cluster) {
  require index < @entries.size, @entries[index] is :lent(_)
  claim identical(@entries[index], :pooled(old cluster))
  claim same_except(old @entries, @entries, index)

  @listings.of(@reserved_slots.zone_of(cluster.first)).relist(index, cluster.usage())
  @lent -= 1
  @entries[index] = :pooled(cluster)
}

// Allocates all of the zone's wholly free cluster of this size that would be lent first. It stays
// here.
pub fn Stripe.allocate_huge(edit self, zone: Zone, size: Count, caller: Caller) -> Span? {
  claim (result is not none) == any entry in old @entries {
    is_whole(entry, size) and is_in(entry, @reserved_slots, zone)
  }

  claim if result is some(span) { @reserved_slots.zone_of(span.first) == zone }
  claim if result is none { identical(self, old self) }
  claim if result is some(span) {
    span.size == size and any i in 0..@entries.size {
      is_whole((old @entries)[i], size)
        and (old @entries)[i] is :pooled(was)
        and @entries[i] is :pooled(now)
        and was.first == span.first
        and now.first == span.first
        and now.holders.size == size
        and every holder in now.holders { holder == caller }
        and same_except(old @entries, @entries, i)
    }
  }

  index = try @find_huge(zone, size)
  :pooled(cluster) = edit @entries[index] else panic("a listed cluster is lent")
  cluster.allocate_all(caller)
  @listings.of(zone).relist(index, :full)
  Span { first: cluster.first, size }
}

// A device has only one short cluster, so this looks at two at most.
fn Stripe.find_huge(self, zone: Zone, size: Count) -> Size? {
  claim match result {
    some(index) => index < @entries.size
      and is_whole(@entries[index], size)
      and is_in(@entries[index], @reserved_slots, zone)
    none => every entry in @entries {
      not (is_whole(entry, size) and is_in(entry, @reserved_slots, zone))
    }
  }

  wholly_free = @listings.of(zone).wholly_free
  for position in reverse 0..wholly_free.size {
    index = wholly_free.key_at(position)
    if @entries[index] is :pooled(cluster) and cluster.suits_huge(size) { return index }
  }

  none
}

pub fn Stripe.free(edit self, index: Size, caller: Caller, slot: Slot) -> Lookup {
  require index < @entries.size
  claim match (old @entries)[index] {
    :lent(worker) => result == :lent(worker)
    :pooled(was) => result is :answered(freeing)
      and @entries[index] is :pooled(now)
      and cluster_follows_free(was, now, caller, slot, freeing)
  }

  claim if result is not :answered(:freed) { identical(self, old self) }
  claim same_except(old @entries, @entries, index)

  match edit @entries[index] {
    :lent(worker) => :lent(worker)
    :pooled(cluster) => {
      before = cluster.usage()
      freeing = cluster.free(caller, slot)
      after = cluster.usage()
      if after != before {
        @listings.of(@reserved_slots.zone_of(cluster.first)).relist(index, after)
        @stamp += 1  // Doing this for every free would slow the default load by a quarter.
      }

      :answered(freeing)
    }
  }
}

// Frees the whole cluster at `index`, if it's here and the caller holds every slot of it.
pub fn Stripe.free_huge(edit self, index: Size, caller: Caller) -> Bool {
  require index < @entries.size
  claim result == is_held_by((old @entries)[index], caller)
  claim if not result { identical(self, old self) }
  claim if result {
    (old @entries)[index] is :pooled(was)
      and @entries[index] is :pooled(now)
      and now.first == was.first
      and is_whole(@entries[index], was.holders.size)
  }

  claim same_except(old @entries, @entries, index)

  :pooled(cluster) = edit @entries[index] else return false
  if not cluster.free_all(caller) { return false }

  @listings.of(@reserved_slots.zone_of(cluster.first)).relist(index, :wholly_free)
  @stamp += 1
  true
}

spec fn views_of(entry: Entry) -> [ClusterView] {
  :pooled(cluster) = entry else return []
  place = Place.pooled(usage_of(cluster.holders))
  [ClusterView { first: cluster.first, holders: cluster.holders, place }]
}

// Returns a copy of each cluster that isn't lent.
pub fn Stripe.views(self) -> List<ClusterView> {
  claim result == @entries.flat_map(entry => views_of(entry))
  claim every view in result {
    (view.place == :pooled(:wholly_free)) == every holder in view.holders { holder is none }
  }

  var views = List<ClusterView>()
  for index, entry in @entries {
    :pooled(cluster) = entry else continue
    listing = @listings.of(@reserved_slots.zone_of(cluster.first))
    usage: Usage = if listing.wholly_free.has(index) {
      :wholly_free
    } else if listing.partly_used.has(index) {
      :partly_used
    } else {
      :full
    }

    views.push(ClusterView {
      first: cluster.first,
      holders: cluster.holders,
      place: :pooled(usage),
    })
  }

  views
}

fn Listings.of(self, zone: Zone) -> edit Listing {
  match zone {
    :general => @general
    :reserved => @reserved
  }
}

fn Listing.is_empty(self) -> Bool { @wholly_free.is_empty() and @partly_used.is_empty() }

// Puts a cluster in the set for its usage, and takes it out of the other. A lent one has no usage.
fn Listing.relist(edit self, index: Int, usage: Usage?) {
  if usage == :wholly_free { @wholly_free.add(index) } else { @wholly_free.swap_remove(index) }
  if usage == :partly_used { @partly_used.add(index) } else { @partly_used.swap_remove(index) }
}
