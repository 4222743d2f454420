// How a swap device is divided into clusters, and how the clusters are spread over the pool.

pub type Slot = Size

// With pages of 4 KB, this many slots make a device of 16 TB.
pub type Count = Int where 1 <= it <= 1 << 32

// The pool is split into stripes, each with a lock of its own, and the clusters are dealt to them
// in turn. The last cluster is short if `cluster_size` doesn't divide `slots`. The highest
// `reserved_clusters` of the full-sized ones are set aside for huge pages.
pub data Layout { slots: Count, cluster_size: Count, stripes: Count, reserved_clusters: Size = 0 }
  where reserved_clusters <= slots / cluster_size

// Where the pool keeps a cluster: its stripe, and its position among that stripe's clusters.
pub data Home { stripe: Size, index: Size }

pub fn Layout.cluster_count(self) -> Size { @slots.ceil_div(@cluster_size) }

pub fn Layout.has(self, slot: Int) -> Bool { 0 <= slot < @slots }

pub fn Layout.home_of(self, slot: Slot) -> Home {
  claim result.stripe < @stripes

  number = slot / @cluster_size
  Home { stripe: number % @stripes, index: number / @stripes }
}

// Whether a cluster is set aside for huge pages.
pub type Zone = general | reserved

// The slots of the reserved clusters, from `start` up to but not including `end`.
pub data ReservedSlots { start: Slot = 0, end: Slot = 0 }

pub fn ReservedSlots.zone_of(self, slot: Slot) -> Zone {
  if @start <= slot < @end { :reserved } else { :general }
}

pub fn Layout.has_reserve(self) -> Bool { @reserved_clusters > 0 }

pub fn Layout.reserved_slots(self) -> ReservedSlots {
  // A cluster is reserved exactly if it's full-sized, and fewer than `reserved_clusters` such come
  // after it.
  claim every number in 0..@cluster_count() {
    (result.zone_of(number * @cluster_size) is :reserved)
      == ((number + 1) * @cluster_size
        <= @slots
        < (number + 1 + @reserved_clusters) * @cluster_size)
  }

  claim result.start % @cluster_size == 0 and result.end % @cluster_size == 0

  full_sized = @slots / @cluster_size
  ReservedSlots {
    start: (full_sized - @reserved_clusters) * @cluster_size,
    end: full_sized * @cluster_size,
  }
}

// The slots of one cluster.
pub data Span { first: Slot, size: Count }

// Whether a cluster's slots are exactly those of the device that have this home.
pub spec fn Layout.fits(self, stripe: Int, index: Int, first: Int, size: Int) -> Bool {
  every slot: Slot {
    (first <= slot < first + size) == @is_home(slot, stripe, index)
  }
}

pub spec fn Layout.is_home(self, slot: Slot, stripe: Int, index: Int) -> Bool {
  slot < @slots and @home_of(slot).stripe == stripe and @home_of(slot).index == index
}

// Returns the clusters whose home is in this stripe, in the order of their indexes.
pub fn Layout.spans_in(self, stripe: Size) -> List<Span> {
  require stripe < @stripes

  // Each of the device's slots is in the cluster at its home, and in no other.
  claim every index, span in result { @fits(stripe, index, span.first, span.size) }
  claim every slot in 0..@slots {
    if @home_of(slot).stripe == stripe { @home_of(slot).index < result.size }
  }

  // Only the device's last cluster can be short.
  claim every span in result {
    span.size == @cluster_size or (span.size < @cluster_size and span.first + span.size == @slots)
  }

  var spans = List<Span>()
  for number in stripe..@cluster_count() by @stripes {
    invariant number == stripe + spans.size * @stripes

    first = number * @cluster_size
    proof numbered_span_fits(self, stripe, spans.size)
    spans.push(Span { first, size: min(@cluster_size, @slots - first) })
  }

  spans
}

proof fn numbered_span_fits(layout: Layout, stripe: Int, index: Int) {
  require 0 <= stripe < layout.stripes, index >= 0

  spec first = (stripe + index * layout.stripes) * layout.cluster_size
  claim layout.fits(stripe, index, first, min(layout.cluster_size, layout.slots - first))
}

// A cluster that fits a home starts at a multiple of the cluster size, and is only short at the
// device's end.
pub proof fn fitting_span_is_aligned(
  layout: Layout,
  stripe: Int,
  index: Int,
  first: Slot,
  size: Int,
) {
  require size >= 1, layout.fits(stripe, index, first, size)
  claim first % layout.cluster_size == 0
  claim size == min(layout.cluster_size, layout.slots - first)

  prove layout.is_home(first, stripe, index)

  // These are the bounds of the cluster with that home, and the one that fits has to include both.
  spec start = (stripe + index * layout.stripes) * layout.cluster_size
  spec end = start + min(layout.cluster_size, layout.slots - start)
  prove layout.is_home(start, stripe, index) and layout.is_home(end - 1, stripe, index)
}
