// What callers may see of the manager, written from the spec: a list of who holds each slot.
import ./cluster { Caller, Freeing }
import ./layout { Count, Layout, Slot, Span }
import ./swap { Swap }

// There are few callers and slots, so that generated requests often meet.
pub type Process = ann | bo
pub type SlotNumber = Int where -1 <= it <= 6

pub type Request =
  | allocate(Process)
  | huge(Process)
  | free(Process, SlotNumber)
  | free_huge(Process, SlotNumber)
  | give_back
  | inspect

pub type Answer =
  | allocated(Slot)
  | device_full
  | allocated_huge(Span)
  | no_whole_cluster
  | freeing(Freeing)
  | freeing_huge(is_freed: Bool)
  | given_back
  | holders(List<Caller?>)

pub fn caller_of(process: Process) -> Caller { Caller(u32(Int(process))) }

// Makes the request of the real manager.
pub fn perform(swap: Swap, number: Size, request: Request) -> Answer {
  var worker = swap.worker(number)
  match request {
    :allocate(process) => if worker.allocate(caller_of(process)) is some(slot) {
      :allocated(slot)
    } else {
      :device_full
    }
    :huge(process) => if worker.allocate_huge(caller_of(process)) is some(span) {
      :allocated_huge(span)
    } else {
      :no_whole_cluster
    }
    :free(process, slot) => :freeing(worker.free(caller_of(process), slot))
    :free_huge(process, slot) => :freeing_huge(worker.free_huge(caller_of(process), slot))
    :give_back => {
      worker.give_back()
      :given_back
    }
    :inspect => :holders(swap.snapshot().holders())
  }
}

pub data Model {
  holders: List<Caller?>,
  cluster_size: Count,
  reserved_clusters: Size,
  huge: List<Slot> = [],  // the first slot of each huge page that still has all of its slots
}

pub fn Model.new(layout: Layout) -> Model {
  Model {
    holders: List<Caller?>.filled(layout.slots, none),
    cluster_size: layout.cluster_size,
    reserved_clusters: layout.reserved_clusters,
  }
}

fn Model.slots(self) -> List<Slot> { List.filled_by(@holders.size, slot => slot) }

// Whether this slot is in one of the highest-numbered full-sized clusters.
fn Model.is_reserved(self, slot: Slot) -> Bool {
  full_sized = @slots().chunks(@cluster_size).filter(cluster => cluster.size == @cluster_size)
  full_sized.last_items(@reserved_clusters).any(cluster => cluster.has(slot))
}

fn Model.has_unreserved_slot(self) -> Bool {
  @slots().any(slot => @holders[slot] is none and not @is_reserved(slot))
}

fn Model.has_reserved_cluster(self) -> Bool {
  @slots().any(slot => @is_whole_at(slot) and @is_reserved(slot))
}

// Whether a full-sized cluster starts at this slot, and has no slot allocated.
fn Model.is_whole_at(self, first: Slot) -> Bool {
  first % @cluster_size == 0
    and first + @cluster_size <= @holders.size
    and @holders[first..first + @cluster_size].all(holder => holder is none)
}

// Returns whether the spec allows this answer now, and makes the change that it stands for.
pub fn Model.accepts(edit self, request: Request, answer: Answer) -> Bool {
  match (request, answer) {
    (:allocate(process), :allocated(slot)) => {
      if slot >= @holders.size or @holders[slot] is not none { return false }
      if @is_reserved(slot) and @has_unreserved_slot() { return false }
      @holders[slot] = caller_of(process)
      true
    }
    (:allocate(_), :device_full) => @holders.all(holder => holder is not none)
    (:huge(process), :allocated_huge(span)) => {
      if span.size != @cluster_size or not @is_whole_at(span.first) { return false }
      if not @is_reserved(span.first) and @has_reserved_cluster() { return false }
      for offset in 0..span.size { @holders[span.first + offset] = caller_of(process) }
      @huge.push(span.first)
      true
    }
    (:huge(_), :no_whole_cluster) =>
      not List.filled_by(@holders.size, slot => @is_whole_at(slot)).has(true)
    (:free(process, slot), :freeing(freeing)) => freeing == @free(caller_of(process), slot)
    (:free_huge(process, slot), :freeing_huge(is_freed)) =>
      @accepts_free_huge(caller_of(process), slot, is_freed)
    (:give_back, :given_back) => true
    (:inspect, :holders(holders)) => holders == @holders
    else => false
  }
}

fn Model.free(edit self, caller: Caller, slot: Int) -> Freeing {
  if slot < 0 or slot >= @holders.size or @holders[slot] is none { return :not_allocated }
  if @holders[slot] != caller { return :held_by_another }
  @holders[slot] = none
  @huge.retain(first => first != slot - slot % @cluster_size)
  :freed
}

// A caller's huge page has to be freed, and a cluster that isn't all the caller's can't be. The
// spec leaves open a cluster that the caller got slot by slot.
fn Model.accepts_free_huge(edit self, caller: Caller, slot: Int, is_freed: Bool) -> Bool {
  if slot < 0 or slot >= @holders.size { return not is_freed }

  cluster = @slots().filter(other => other / @cluster_size == slot / @cluster_size)
  if cluster.any(other => @holders[other] != caller) { return not is_freed }
  if not is_freed { return not @huge.has(cluster[0]) }

  for other in cluster { _ = @free(caller, other) }
  true
}
