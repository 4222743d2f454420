import cli
import io
import ./layout { Count, Layout }
import ./load { Load, Positive, fits_share }
import ./replay { LostAnswers }
import ./report
import ./shards { Shards }
import ./snapshot { Fault }
import ./swap { Swap, Worker, most_shards }
import ./trace { BadLine }

// The shards only change by the steps that src/swap/steps.stet proves. The rest of these only read.
claim never uses Shards except [
  Shards.allocate_cached,
  Worker.draw,
  Swap.send_home,
  Swap.huge_from_stripe,
  Swap.huge_from_cache,
  Shards.free_cached,
  Worker.free_pooled,
  Worker.free_huge,
  Shards.can_lend,
  Shards.full_stamp,
  Shards.loan,
  Shards.view_pooled,
  Shards.view_cached,
]

// A number of workers or of stripes, which leaves room for at least one of the other.
type ShardCount = Int where 1 <= it < most_shards

// A worker may search every stripe for a wholly free cluster, so having many makes that slow.
const most_default_stripes = 16

const most_default_batch = 32

// The workers drift toward the fill, and take several operations for each slot to get there.
const default_operations_per_slot = 8
const least_default_operations = 1_000_000

// These aren't the options' own defaults, since a replay has to know whether they were given.
const default_fill = 90
const default_seed = 1

// Drives a simulated swap device from many threads or a trace, and reports how it coped.
data Options {
  workers: ShardCount = 4,    // threads, each with a cache of its own
  slots: Count = 262_144,     // slots on the device
  cluster_size: Count = 256,  // slots in a cluster
  stripes: ShardCount?,       // locks in the pool (by default one a worker, up to 16)
  // allocations and frees for each worker (by default 1000000, or 8 * slots / workers if more)
  operations: Size?,
  fill: Positive?,  // percent of the device that the workers try to hold (by default 90)
  batch: Positive?,  // most slots in a batch (by default a worker's share, up to 32)
  seed: Int?,  // seed for the workers' random choices (by default 1)
  replay: cli.FileOrDash?,  // a paging trace to run instead of the random load
  answers: Bool,  // print the answer to each of the trace's events instead of the report
  reserve: Int?,  // full-sized clusters that a replay sets aside for huge pages (by default 0)
}
  where workers + stripe_count(stripes, workers) <= most_shards,
    "--workers and --stripes (up to 16 by default) can't add up to more than 256",
    replay is none or operations is none, "--operations can't be given with --replay",
    replay is none or fill is none, "--fill can't be given with --replay",
    replay is none or batch is none, "--batch can't be given with --replay",
    replay is none or seed is none, "--seed can't be given with --replay",
    replay is not none or not answers, "--answers needs --replay",
    replay is not none or reserve is none, "--reserve needs --replay",
    0 <= (reserve else 0) <= slots / cluster_size,
    "--reserve has to be from 0 to the number of full-sized clusters"

Options is cli.Cli

fn stripe_count(asked: ShardCount?, workers: ShardCount) -> ShardCount {
  asked else min(workers, most_default_stripes)
}

fn Options.swap(self) -> Swap {
  claim never panics
  claim result.layout.reserved_clusters == (@reserve else 0)

  stripes = stripe_count(@stripes, @workers)
  layout = Layout {
    slots: @slots,
    cluster_size: @cluster_size,
    stripes,
    reserved_clusters: @reserve else 0,
  }

  Swap { layout, workers: @workers }
}

fn Options.load(self) -> Load {
  claim never panics

  // A batch that's asked for is refused if it's more than a worker's share, and else used as it is.
  claim if @batch is some(asked) {
    if fits_share(@swap(), @fill else 90, asked) {
      succeeds and result.batch == asked
    } else {
      fails
    }
  }

  // Otherwise it's the largest that fits, up to 32.
  claim if @batch is none {
    succeeds and every size in 1..=Int.max_value() {
      (size <= result.batch) == (size <= 32 and fits_share(@swap(), @fill else 90, size))
    }
  }

  // Operations that are asked for are used as they are. Otherwise each worker makes a million, or
  // its part of 8 for every slot if that's more, so that no device is too large to fill.
  claim if succeeds and @operations is some(asked) { result.operations == asked }
  claim if succeeds and @operations is none {
    every count: Int {
      (count <= result.operations) == (count <= 1_000_000 or count * @workers <= 8 * @slots)
    }
  }

  fill = @fill else default_fill
  share = load.share(@swap(), fill)
  batch = @batch else Int(min(share, most_default_batch))
  if batch > share {
    fail cli.invalid("swapsim", "--batch can't be more than {share}, a worker's share of the fill")
  }

  operations =
    @operations else max(least_default_operations, default_operations_per_slot * @slots / @workers)
  Load { operations, fill, batch, seed: @seed else default_seed }
}

fn main() -> u8 {
  // A report is only written for a run that passed its checks, and one that didn't exits with 1.
  // Nothing else is written but a replay's answers, and those only if they're asked for.
  claim before write_report(_) { load.run returned _ or replay.run returned _ }
  claim before io.write_stdout(_) {
    load.run returned _
      or replay.run returned _
      or any cli.read<Options>(_, _, _, _, _) returned options { options.answers }
  }

  claim (result == 1) == (load.run failed _ or replay.run failed Fault(_))

  // The run has the batch and the operations that the command line gave, if it gave them.
  claim before load.run(_, used) {
    any cli.read<Options>(_, _, _, _, _) returned options {
      (options.batch is none or options.batch == used.batch)
        and (options.operations is none or options.operations == used.operations)
    }
  }

  options = cli.read<Options>("swapsim") catch e { return cli.report(e) }
  if options.replay is some(file) {
    return run_replay(options.swap(), file.path(), options.answers)
  }

  demand = options.load() catch e { return cli.report(e) }
  run_load(options.swap(), demand)
}

fn run_load(swap: Swap, demand: Load) -> u8 {
  proved require fits_share(swap, demand.fill, demand.batch)

  outcome = load.run(swap, demand) catch fault { return report_fault(fault) }
  write_report(report.load_text(swap, demand, outcome))
}

// Reads standard input if there's no path.
fn run_replay(swap: Swap, path: Path?, prints_answers: Bool) -> u8 {
  outcome = replay.run(swap, io.reader_or_stdin(path), prints_answers) catch e {
    return match e {
      Fault(fault) => report_fault(fault)
      BadLine(bad) => io.report(2, "swapsim: line {bad.number}: {bad.problem}")
      io.Error(reason) => io.report(2, "swapsim: the trace can't be read: {reason}")
      LostAnswers(lost) => io.report(3, "swapsim: the answers are incomplete: {lost.cause}")
    }
  }

  if prints_answers { 0 } else { write_report(report.replay_text(swap, outcome)) }
}

fn report_fault(fault: Fault) -> u8 { io.report(1, "swapsim: a rule was broken: {fault}") }

fn write_report(text: Str) -> u8 {
  io.write_stdout(text) catch e {
    return io.report(3, "swapsim: the report is incomplete: {e}")
  }

  0
}
