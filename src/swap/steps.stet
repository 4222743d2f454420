// Proofs about the whole device. The program never calls these functions. Each runs one step of
// the manager's own code on a Device, where a step is what a thread does without letting go of its
// locks. The claims hold for any sound device, and so for any order of the threads' steps.
// - That each step really holds the locks of all the shards that it uses is only tested.
part of swap

import ../device { Device, whole_entry_is_unused }
import ../stripe { is_held_by, is_whole }

// Whether every slot but `changed` has the holder that it had.
spec fn keeps_holders(before: Device, after: Device, changed: Slot?) -> Bool {
  after.swap == before.swap and every slot in 0..before.swap.layout.slots {
    changed == slot or after.holder_of(slot) == before.holder_of(slot)
  }
}

// A slot that's handed out is one of the device's, had no holder, and is now the caller's.
spec fn follows_allocation(before: Device, after: Device, caller: Caller, answer: Slot?) -> Bool {
  keeps_holders(before, after, answer)
    and if answer is some(slot) {
      slot < before.swap.layout.slots
        and before.holder_of(slot) is none
        and after.holder_of(slot) == caller
    } else {
      identical(after, before)
    }
}

// A huge page gets just the slots of one full-sized cluster, which had no holders, or nothing
// changes.
spec fn follows_huge(before: Device, after: Device, caller: Caller, answer: Span?) -> Bool {
  layout = before.swap.layout
  span = answer else return identical(after, before)
  after.swap == before.swap
    and span.size == layout.cluster_size
    and before.is_unused_cluster(span.first)
    and every slot in 0..layout.slots {
      if span.first <= slot < span.first + span.size {
        after.holder_of(slot) == caller
      } else {
        after.holder_of(slot) == before.holder_of(slot)
      }
    }
}

// An answer of none means that the slot's cluster was somewhere else.
spec fn follows_free(
  before: Device,
  after: Device,
  caller: Caller,
  slot: Slot,
  answer: Freeing?,
) -> Bool {
  holder = before.holder_of(slot)
  match answer {
    some(:freed) =>
      holder == caller and after.holder_of(slot) is none and keeps_holders(before, after, slot)
    some(:not_allocated) => holder is none and identical(after, before)
    some(:held_by_another) => holder is not none and holder != caller and identical(after, before)
    none => identical(after, before)
  }
}

// Every slot of this one's cluster was the caller's and is now free, and no other changes hands, or
// else nothing changes.
spec fn follows_free_huge(
  before: Device,
  after: Device,
  caller: Caller,
  slot: Int,
  is_freed: Bool,
) -> Bool {
  layout = before.swap.layout
  if not is_freed { return identical(after, before) }
  after.swap == before.swap and every other in 0..layout.slots {
    if other / layout.cluster_size == slot / layout.cluster_size {
      before.holder_of(other) == caller and after.holder_of(other) is none
    } else {
      after.holder_of(other) == before.holder_of(other)
    }
  }
}

pub fn start_step(swap: Swap) -> Device {
  claim result.is_sound()
  claim every slot in 0..swap.layout.slots { result.holder_of(slot) is none }

  Device { swap, shards: swap.new_shards() }
}

pub fn allocate_cached_step(edit device: Device, key: Int, caller: Caller) -> Slot? {
  proved require device.is_sound()
  claim device.is_sound() and follows_allocation(old device, device, caller, result)

  with Shards = edit device { Shards.allocate_cached(key, caller) }
}

pub fn draw_step(
  edit device: Device,
  edit worker: Worker,
  stripe: Size,
  zone: Zone,
  want: Want,
  caller: Caller,
) -> Slot? {
  proved require device.is_sound() and worker.swap == device.swap
  claim device.is_sound()
  claim follows_allocation(old device, device, caller, result)
  claim (result is not none) == (old device).pools_wanted(stripe, zone, want)
  claim if result is some(slot) { device.zone_of(slot) == zone }

  with Shards = edit device { worker.draw(stripe, zone, want, caller) }
}

pub fn send_home_step(edit device: Device, worker: Size) {
  proved require device.is_sound() and worker < device.swap.workers
  claim never panics
  claim device.is_sound() and keeps_holders(old device, device, none)

  claim device.cached_by(worker) is none
  claim every other in 0..device.swap.workers {
    other == worker or identical(device.cached_by(other), (old device).cached_by(other))
  }

  // The cluster is taken back, unchanged, at the place that it was lent from.
  claim every stripe in 0..device.swap.layout.stripes {
    every index, entry in (old device).entries_in(stripe) {
      if entry is :lent(borrower) and borrower == worker {
        device.entries_in(stripe).get(index) is some(:pooled(cluster))
          and identical((old device).cached_by(worker), some(cluster))
      }
    }
  }

  swap = device.swap
  with Shards = edit device { swap.send_home(worker) }
}

pub fn huge_from_stripe_step(
  edit device: Device,
  stripe: Size,
  zone: Zone,
  caller: Caller,
) -> Span? {
  proved require device.is_sound() and stripe < device.swap.layout.stripes
  claim device.is_sound()
  claim follows_huge(old device, device, caller, result)
  claim (result is not none) == (old device).pools_whole(stripe, zone)
  claim if result is some(span) { device.zone_of(span.first) == zone }
  claim every worker in 0..device.swap.workers {
    identical(device.cached_by(worker), (old device).cached_by(worker))
  }

  prove every index, entry in device.entries_in(stripe) {
    if entry is :pooled(cluster) and is_whole(entry, device.swap.layout.cluster_size) {
      device.is_unused_cluster(cluster.first)
    }
  } by {
    whole_entry_is_unused(device, stripe, index)
  }

  swap = device.swap
  with Shards = edit device { swap.huge_from_stripe(stripe, zone, caller) }
}

pub fn huge_from_cache_step(edit device: Device, worker: Size, caller: Caller) -> Span? {
  proved require device.is_sound() and worker < device.swap.workers
  claim device.is_sound()
  claim follows_huge(old device, device, caller, result)
  claim (result is not none) == (old device).caches_whole(worker)
  claim every other in 0..device.swap.workers {
    other == worker or identical(device.cached_by(other), (old device).cached_by(other))
  }

  prove if device.caches_whole(worker) and device.cached_by(worker) is some(cluster) {
    device.is_unused_cluster(cluster.first)
  } by {
    if device.cached_by(worker) is some(cluster) {
      spec home = device.swap.layout.home_of(cluster.first)
      whole_entry_is_unused(device, home.stripe, home.index)
    }
  }

  swap = device.swap
  with Shards = edit device { swap.huge_from_cache(worker, caller) }
}

pub fn free_cached_step(edit device: Device, worker: Size, caller: Caller, slot: Slot) -> Freeing? {
  proved require device.is_sound() and slot < device.swap.layout.slots
  claim device.is_sound() and follows_free(old device, device, caller, slot, result)

  // The cache answers exactly when the slot's home says that it has the cluster.
  claim (result is not none)
    == ((old device).entry_for(slot) is some(:lent(borrower)) and borrower == worker)

  key = device.swap.cache_key(worker)
  with Shards = edit device { Shards.free_cached(key, caller, slot) }
}

pub fn free_pooled_step(
  edit device: Device,
  edit worker: Worker,
  caller: Caller,
  slot: Slot,
) -> Lookup {
  proved require device.is_sound() and worker.swap == device.swap
  proved require slot < device.swap.layout.slots
  claim device.is_sound() and match result {
    :answered(freeing) => follows_free(old device, device, caller, slot, freeing)
    :lent(borrower) => identical(device, old device)
      and device.entry_for(slot) is some(:lent(noted))
      and noted == borrower
  }

  with Shards = edit device { worker.free_pooled(caller, slot) }
}

pub fn free_huge_step(edit device: Device, edit worker: Worker, caller: Caller, slot: Int) -> Bool {
  proved require device.is_sound() and worker.swap == device.swap
  claim device.is_sound() and follows_free_huge(old device, device, caller, slot, result)

  // It's accepted exactly when the slot's cluster is in the pool, and is all the caller's.
  claim result
    == (0 <= slot < device.swap.layout.slots
      and (old device).entry_for(slot) is some(entry)
      and is_held_by(entry, caller))

  with Shards = edit device { worker.free_huge(caller, slot) }
}
