// The lemmas behind `each_slot_has_one_place` and `slots_add_up`.
part of device

spec fn Device.is_kept_in(self, slot: Slot, key: Int) -> Bool {
  slot < @swap.layout.slots
    and if @entry_for(slot) is some(:lent(worker)) {
      key == @swap.layout.stripes + worker
    } else {
      key == @swap.layout.home_of(slot).stripe
    }
}

proof fn only_its_keeper_has_it(device: Device, slot: Slot, key: Int) {
  require device.is_sound(), 0 <= key < device.shards.size
  claim copies_in(device.shards[key], slot) == if device.is_kept_in(slot, key) { 1 } else { 0 }

  if device.shards[key] is :stripe(stripe) {
    prove every index, entry in stripe.entries {
      (entry is :pooled(cluster) and covers(cluster, slot))
        == (device.is_kept_in(slot, key) and index == device.swap.layout.home_of(slot).index)
    }
  }
}

// How many of the shard's slots come before `end`.
spec fn count_below(shard: Shard, end: Int) -> Int {
  match shard {
    :stripe(stripe) => stripe.entries.sum(entry => {
      if entry is :pooled(cluster) { part_below(cluster, end) } else { 0 }
    })
    :cache(cache) => if cache is some(cached) { part_below(cached.cluster, end) } else { 0 }
  }
}

spec fn part_below(cluster: Cluster, end: Int) -> Int {
  max(0, min(end - cluster.first, cluster.holders.size))
}

proof fn all_count_one_more(shards: [Shard], end: Int) {
  claim shards.sum(shard => count_below(shard, end + 1))
    == shards.sum(shard => count_below(shard, end)) + shards.sum(shard => copies_in(shard, end))

  if shards.last() is some(last) { all_count_one_more(shards[..shards.size - 1], end) }
}

proof fn counts_to(device: Device, end: Int) {
  require device.is_sound(), 0 <= end <= device.swap.layout.slots
  decreases end
  claim device.shards.sum(shard => count_below(shard, end)) == end

  if end > 0 {
    counts_to(device, end - 1)
    each_slot_has_one_place(device, end - 1)
    all_count_one_more(device.shards, end - 1)
  }
}

proof fn ends_in_device(device: Device, key: Int) {
  require device.is_sound(), 0 <= key < device.shards.size
  claim size_of(device.shards[key]) == count_below(device.shards[key], device.swap.layout.slots)

  slots = device.swap.layout.slots
  if device.shards[key] is :stripe(stripe) {
    prove every entry in stripe.entries {
      if entry is :pooled(cluster) {
        not covers(cluster, slots) and covers(cluster, cluster.first) and cluster.first < slots
      }
    }
  }
}
