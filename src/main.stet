import cli
import io
import ./layout { Count, Layout }
import ./load { Load }
import ./swap { Swap }

// The runtime starts no more threads than this.
type Workers = Int where 1 <= it <= 256

// Drives a simulated swap device from many threads, and reports how it coped.
data Options {
  workers: Workers = 4,          // threads, each with a cache of its own
  slots: Count = 262_144,        // slots on the device
  cluster_size: Count = 256,     // slots in a cluster
  stripes: Count = 32,           // separately locked parts of the shared pool
  operations: Size = 1_000_000,  // allocations and frees for each worker
  fill: Count = 90,              // percent of the device that the workers try to hold
  batch: Count = 32,             // most slots that are allocated, and later freed, together
  seed: Int = 1,                 // seed for the workers' random choices
}

Options is cli.Cli

fn main() -> u8 {
  Options {
    workers,
    slots,
    cluster_size,
    stripes,
    operations,
    fill,
    batch,
    seed,
  } = cli.read<Options>("swapsim") catch e { return cli.report(e) }

  swap = Swap { layout: Layout { slots, cluster_size, stripes }, workers }
  outcome = load.run(swap, Load { operations, fill, batch, seed }) catch fault {
    return io.report(1, "swapsim: a rule was broken: {fault}")
  }

  Console.print("{outcome.tally} in {outcome.elapsed}")
  0
}
