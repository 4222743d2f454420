// How a swap device is divided into clusters, and how the clusters are spread over the pool.

pub type Slot = Size

// With pages of 4 KB, this many slots make a device of 16 TB.
pub type Count = Int where 1 <= it <= 1 << 32

// The pool is split into stripes, each with a lock of its own, and the clusters are dealt to them
// in turn. The last cluster is short if `cluster_size` doesn't divide `slots`.
pub data Layout { slots: Count, cluster_size: Count, stripes: Count }

// Where the pool keeps a cluster: its stripe, and its position among that stripe's clusters.
pub data Home { stripe: Size, index: Size }

pub fn Layout.cluster_count(self) -> Size { @slots.ceil_div(@cluster_size) }

pub fn Layout.has(self, slot: Int) -> Bool { 0 <= slot < @slots }

pub fn Layout.home_of(self, slot: Slot) -> Home {
  number = slot / @cluster_size
  Home { stripe: number % @stripes, index: number / @stripes }
}

// The slots of one cluster.
pub data Span { first: Slot, size: Count }

// Returns the clusters whose home is in this stripe, in the order of their indexes.
pub fn Layout.spans_in(self, stripe: Size) -> List<Span> {
  var spans = List<Span>()
  for number in stripe..@cluster_count() by @stripes {
    first = number * @cluster_size
    spans.push(Span { first, size: min(@cluster_size, @slots - first) })
  }

  spans
}
