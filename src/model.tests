// What callers may see of the manager, written from the spec: a list of who holds each slot.
import ./cluster { Caller, Freeing }
import ./layout { Slot }
import ./swap { Swap }

// There are few callers and slots, so that generated requests often meet.
pub type Process = ann | bo
pub type SlotNumber = Int where -1 <= it <= 6

pub type Request = allocate(Process) | free(Process, SlotNumber) | give_back | inspect

pub type Answer =
  | allocated(Slot)
  | device_full
  | freeing(Freeing)
  | given_back
  | holders(List<Caller?>)

pub fn caller_of(process: Process) -> Caller { Caller(u32(Int(process))) }

// Makes the request of the real manager.
pub fn perform(swap: Swap, number: Size, request: Request) -> Answer {
  var worker = swap.worker(number)
  match request {
    :allocate(process) => if worker.allocate(caller_of(process)) is some(slot) {
      :allocated(slot)
    } else {
      :device_full
    }
    :free(process, slot) => :freeing(worker.free(caller_of(process), slot))
    :give_back => {
      worker.give_back()
      :given_back
    }
    :inspect => :holders(swap.snapshot().holders())
  }
}

pub data Model { holders: List<Caller?> }

pub fn Model.new(slots: Size) -> Model { Model { holders: List<Caller?>.filled(slots, none) } }

// Returns whether the spec allows this answer now, and makes the change that it stands for.
pub fn Model.accepts(edit self, request: Request, answer: Answer) -> Bool {
  match (request, answer) {
    (:allocate(process), :allocated(slot)) => {
      if slot >= @holders.size or @holders[slot] is not none { return false }
      @holders[slot] = caller_of(process)
      true
    }
    (:allocate(_), :device_full) => @holders.all(holder => holder is not none)
    (:free(process, slot), :freeing(freeing)) => freeing == @free(caller_of(process), slot)
    (:give_back, :given_back) => true
    (:inspect, :holders(holders)) => holders == @holders
    else => false
  }
}

fn Model.free(edit self, caller: Caller, slot: Int) -> Freeing {
  if slot < 0 or slot >= @holders.size or @holders[slot] is none { return :not_allocated }
  if @holders[slot] != caller { return :held_by_another }
  @holders[slot] = none
  :freed
}
