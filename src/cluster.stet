// A cluster, which records who holds each of its slots.
import ./layout { Count, Slot, Span }

// Whoever a slot is allocated to, such as a process of the simulated machine.
pub type Caller = distinct u32

// The answer to a free. Anything but `freed` is a refusal.
pub type Freeing = freed | not_allocated | held_by_another

// This is the only record of its slots, and it can't be copied. It moves between the pool and the
// caches, so it's never in two of them.
pub unique type Cluster {
  pub readonly first: Slot,
  pub readonly holders: List<Caller?>,  // by offset from `first`
  vacant: List<Size>,  // the offsets that nobody holds, with the next to be handed out last
}
  claim @holders.size >= 1
  claim every offset in @vacant { offset < @holders.size and @holders[offset] is none }
  claim @vacant.all_distinct(offset => offset)
  claim @vacant.size == @holders.count(holder => holder is none)

pub fn Cluster.new(span: Span) -> Cluster {
  claim result.first == span.first and result.holders.size == span.size
  claim every holder in result.holders { holder is none }

  var vacant = List<Size>()
  for offset in reverse 0..span.size { vacant.push(offset) }

  Cluster { first: span.first, holders: List<Caller?>.filled(span.size, none), vacant }
}

pub fn Cluster.has(self, slot: Slot) -> Bool { 0 <= slot - @first < @holders.size }

pub type Usage = wholly_free | partly_used | full

pub fn Cluster.usage(self) -> Usage {
  claim (result is :wholly_free) == every holder in @holders { holder is none }
  claim (result is :full) == every holder in @holders { holder is not none }

  if @vacant.size == @holders.size {
    :wholly_free
  } else if @vacant.is_empty() {
    :full
  } else {
    :partly_used
  }
}

// Whether a huge page of `size` slots could have this cluster. The device's last may be too short.
pub fn Cluster.suits_huge(self, size: Count) -> Bool {
  claim result == (@holders.size == size and every holder in @holders { holder is none })

  @holders.size == size and @usage() is :wholly_free
}

pub fn Cluster.allocate(edit self, caller: Caller) -> Slot? {
  claim @first == old @first
  claim (result is none) == every holder in old @holders { holder is not none }
  claim if result is none { @holders == old @holders }

  // The slot had no holder, and no other slot changes hands.
  claim if result is some(slot) {
    @has(slot)
      and (old @holders)[slot - @first] is none
      and @holders == (old @holders).with_item_at(slot - @first, some(caller))
  }

  offset = try @vacant.pop()
  @holders[offset] = caller
  @first + offset
}

pub fn Cluster.allocate_all(edit self, caller: Caller) {
  require @usage() is :wholly_free
  claim @first == old @first and @holders.size == old @holders.size
  claim every holder in @holders { holder == caller }

  @holders.fill(caller)
  @vacant.clear()
}

// Whether a free that was answered with `freeing` should have changed `before` into `after`.
pub spec fn cluster_follows_free(
  before: Cluster,
  after: Cluster,
  caller: Caller,
  slot: Int,
  freeing: Freeing,
) -> Bool {
  offset = slot - before.first
  0 <= offset < before.holders.size and match freeing {
    :freed => before.holders[offset] == caller
      and after.first == before.first
      and after.holders == before.holders.with_item_at(offset, none)
    :not_allocated => before.holders[offset] is none and identical(after, before)
    :held_by_another =>
      before.holders[offset] is some(holder) and holder != caller and identical(after, before)
  }
}

pub fn Cluster.free(edit self, caller: Caller, slot: Slot) -> Freeing {
  require @has(slot)
  claim cluster_follows_free(old self, self, caller, slot, result)

  offset = slot - @first
  holder = @holders[offset] else return :not_allocated
  if holder != caller { return :held_by_another }

  @holders[offset] = none
  @vacant.push(offset)
  :freed
}

// Frees every slot, or returns false and frees none unless the caller holds them all.
pub fn Cluster.free_all(edit self, caller: Caller) -> Bool {
  claim result == every holder in old @holders { holder == caller }
  claim if not result { identical(self, old self) }
  claim @first == old @first and @holders.size == old @holders.size
  claim if result {
    every holder in @holders { holder is none }
  }

  if @holders.any(holder => holder != caller) { return false }

  // The highest slot is handed out next, just as if they'd been freed one by one, lowest first.
  @holders.fill(none)
  @vacant.grow_to(@holders.size, 0)
  for offset, edit entry in @vacant { entry = offset }
  true
}
