import cli
import io
import ./layout { Count, Layout }
import ./load { Load, Positive }
import ./report
import ./shards { Shards }
import ./swap { Swap, Worker, most_shards }

// The shards only change by the steps that src/steps.stet proves. The rest of these only read.
claim never uses Shards except [
  Shards.allocate_cached,
  Worker.draw,
  Swap.send_home,
  Shards.free_cached,
  Worker.free_pooled,
  Shards.can_lend,
  Shards.full_stamp,
  Shards.loan,
  Shards.view_pooled,
  Shards.view_cached,
]

// A number of workers or of stripes, which leaves room for at least one of the other.
type ShardCount = Int where 1 <= it < most_shards

// A worker may search every stripe for a wholly free cluster, so having many makes that slow.
const most_default_stripes = 16

// Drives a simulated swap device from many threads, and reports how it coped.
data Options {
  workers: ShardCount = 4,       // threads, each with a cache of its own
  slots: Count = 262_144,        // slots on the device
  cluster_size: Count = 256,     // slots in a cluster
  stripes: ShardCount?,          // locks in the pool (by default one a worker, up to 16)
  operations: Size = 1_000_000,  // allocations and frees for each worker
  fill: Positive = 90,           // percent of the device that the workers try to hold
  batch: Positive = 32,          // most slots that are allocated, and freed, together
  seed: Int = 1,                 // seed for the workers' random choices
}
  where workers + stripe_count(stripes, workers) <= most_shards,
    "--workers and --stripes (up to 16 by default) can't add up to more than 256"

Options is cli.Cli

fn stripe_count(asked: ShardCount?, workers: ShardCount) -> ShardCount {
  asked else min(workers, most_default_stripes)
}

fn Options.swap(self) -> Swap {
  claim never panics

  stripes = stripe_count(@stripes, @workers)
  Swap { layout: Layout { slots: @slots, cluster_size: @cluster_size, stripes }, workers: @workers }
}

fn Options.load(self) -> Load {
  Load { operations: @operations, fill: @fill, batch: @batch, seed: @seed }
}

fn main() -> u8 {
  // A report is only written for a run that passed its checks, and any other run exits with 1.
  claim before io.write_stdout(_) { load.run returned _ }
  claim (result == 1) == (load.run failed _)

  options = cli.read<Options>("swapsim") catch e { return cli.report(e) }
  swap = options.swap()
  outcome = load.run(swap, options.load()) catch fault {
    return io.report(1, "swapsim: a rule was broken: {fault}")
  }

  io.write_stdout(report.text(swap, outcome)) catch e {
    return io.report(3, "swapsim: the report is incomplete: {e}")
  }

  0
}
