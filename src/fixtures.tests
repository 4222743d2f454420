// The callers, devices and generated values that the tests of several modules share.
import ./cluster { Caller }
import ./layout { Count, Layout }
import ./swap { Swap }

pub const ann = Caller(1)
pub const bo = Caller(2)

pub fn device(
  slots: Count,
  cluster_size: Count,
  stripes: Count,
  workers: Count,
  reserved: Size = 0,
) -> Swap {
  Swap { layout: Layout { slots, cluster_size, stripes, reserved_clusters: reserved }, workers }
}

// These ranges are small, so that generated steps often meet, and often fill the device.
pub type Few = Int where 1 <= it <= 3
pub type FewOrNone = Int where 0 <= it <= 3
pub type SlotCount = Int where 1 <= it <= 11
pub type WorkerNumber = Int where 0 <= it < 3

// The most clusters to reserve. Below 0 it counts as 0, so that about half of devices have none.
type Reserving = Int where -2 <= it <= 3

// A device for a test to take as a generated parameter.
pub data SmallDevice { slots: SlotCount, cluster_size: Few, stripes: Few, reserving: Reserving }

// By default there's a worker for each WorkerNumber.
pub fn SmallDevice.swap(self, workers: Count = 3) -> Swap {
  reserved = @reserving.clamp(0, @slots / @cluster_size)
  device(@slots, @cluster_size, @stripes, workers, reserved)
}
