import cli
import io
import ./layout { Count, Layout }
import ./load { Load, Positive, fits_share }
import ./report
import ./shards { Shards }
import ./swap { Swap, Worker, most_shards }

// The shards only change by the steps that src/steps.stet proves. The rest of these only read.
claim never uses Shards except [
  Shards.allocate_cached,
  Worker.draw,
  Swap.send_home,
  Shards.free_cached,
  Worker.free_pooled,
  Shards.can_lend,
  Shards.full_stamp,
  Shards.loan,
  Shards.view_pooled,
  Shards.view_cached,
]

// A number of workers or of stripes, which leaves room for at least one of the other.
type ShardCount = Int where 1 <= it < most_shards

// A worker may search every stripe for a wholly free cluster, so having many makes that slow.
const most_default_stripes = 16

const most_default_batch = 32

// Drives a simulated swap device from many threads, and reports how it coped.
data Options {
  workers: ShardCount = 4,       // threads, each with a cache of its own
  slots: Count = 262_144,        // slots on the device
  cluster_size: Count = 256,     // slots in a cluster
  stripes: ShardCount?,          // locks in the pool (by default one a worker, up to 16)
  operations: Size = 1_000_000,  // allocations and frees for each worker
  fill: Positive = 90,           // percent of the device that the workers try to hold
  batch: Positive?,              // most slots in a batch (by default a worker's share, up to 32)
  seed: Int = 1,                 // seed for the workers' random choices
}
  where workers + stripe_count(stripes, workers) <= most_shards,
    "--workers and --stripes (up to 16 by default) can't add up to more than 256"

Options is cli.Cli

fn stripe_count(asked: ShardCount?, workers: ShardCount) -> ShardCount {
  asked else min(workers, most_default_stripes)
}

fn Options.swap(self) -> Swap {
  claim never panics

  stripes = stripe_count(@stripes, @workers)
  Swap { layout: Layout { slots: @slots, cluster_size: @cluster_size, stripes }, workers: @workers }
}

fn Options.load(self) -> Load {
  claim never panics

  // A batch that's asked for is refused if it's more than a worker's share, and else used as it is.
  claim if @batch is some(asked) {
    if fits_share(@swap(), @fill, asked) { succeeds and result.batch == asked } else { fails }
  }

  // Otherwise it's the largest that fits, up to 32.
  claim if @batch is none {
    succeeds and every size in 1..=Int.max_value() {
      (size <= result.batch) == (size <= 32 and fits_share(@swap(), @fill, size))
    }
  }

  share = load.share(@swap(), @fill)
  batch = @batch else Int(min(share, most_default_batch))
  if batch > share {
    fail cli.invalid("swapsim", "--batch can't be more than {share}, a worker's share of the fill")
  }

  Load { operations: @operations, fill: @fill, batch, seed: @seed }
}

fn read_options() -> (Swap, Load) {
  options = cli.read<Options>("swapsim")
  (options.swap(), options.load())
}

fn main() -> u8 {
  // A report is only written for a run that passed its checks, and any other run exits with 1.
  claim before io.write_stdout(_) { load.run returned _ }
  claim (result == 1) == (load.run failed _)

  // The run has the batch that the command line gave, if it gave one.
  claim before load.run(_, used) {
    any cli.read<Options>(_, _, _, _, _) returned options {
      options.batch is none or options.batch == used.batch
    }
  }

  (swap, demand) = read_options() catch e { return cli.report(e) }
  outcome = load.run(swap, demand) catch fault {
    return io.report(1, "swapsim: a rule was broken: {fault}")
  }

  io.write_stdout(report.text(swap, demand, outcome)) catch e {
    return io.report(3, "swapsim: the report is incomplete: {e}")
  }

  0
}
