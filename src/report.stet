// The text that the program prints after a run.
import ./fragmentation { Fragmentation }
import ./load { Load, Outcome, Tally }
import ./replay
import ./snapshot { Totals }
import ./swap { Ending, Swap }
import ./traffic { Locks, Traffic, long_wait }

pub fn load_text(swap: Swap, load: Load, outcome: Outcome) -> Text {
  traffic = outcome.ending.traffic
  [
    device_section(swap),
    load_section(load, outcome.tally, outcome.elapsed),
    contention_section(traffic, outcome.tally.allocated) + wait_rows(traffic),
    end_sections(swap, outcome.ending),
  ].join("\n")
}

// This has no timings, so that a trace always gives the same report.
pub fn replay_text(swap: Swap, outcome: replay.Outcome) -> Text {
  [
    device_section(swap),
    trace_section(swap, outcome.tally),
    contention_section(outcome.ending.traffic, outcome.tally.ordinary_out),
    end_sections(swap, outcome.ending),
  ].join("\n")
}

fn end_sections(swap: Swap, ending: Ending) -> Text {
  totals = ending.snapshot.totals()
  measured = fragmentation.measure(ending.snapshot)
  [
    draws_section(ending.traffic),
    slots_section(totals, swap.layout.slots),
    fragmentation_section(measured, totals),
    losses_section(measured, totals, swap.layout.slots),
  ].join("\n")
}

fn device_section(swap: Swap) -> Text {
  reserve = row("reserved clusters", swap.layout.reserved_clusters)
  "Device\n"
    + row("slots", swap.layout.slots)
    + row("clusters", swap.layout.cluster_count())
    + row("stripes", swap.layout.stripes)
    + row("workers", swap.workers)
    + if swap.layout.has_reserve() { reserve } else { "" }
}

fn load_section(load: Load, tally: Tally, elapsed: Duration) -> Text {
  operations = tally.allocated + tally.device_full + tally.freed
  "Load\n"
    + row("most slots in a batch", load.batch)
    + row("allocations", tally.allocated)
    + row("refused, as the device was full", tally.device_full)
    + row("frees", tally.freed)
    + row("second frees, all refused", tally.second_frees)
    + line("milliseconds", ratio(F64(elapsed.micros()), 1000, places: 1))
    + line("million operations a second", ratio(F64(operations), elapsed.micros(), places: 1))
}

fn trace_section(swap: Swap, tally: replay.Tally) -> Text {
  in_reserve = row("of those, in reserved clusters", tally.ordinary_in_reserve)
  "Trace\n"
    + row("events", tally.events)
    + row("ordinary pages out", tally.ordinary_out)
    + (if swap.layout.has_reserve() { in_reserve } else { "" })
    + row("refused, as the device was full", tally.device_full)
    + row("huge pages out", tally.huge_out)
    + row("refused, with no whole cluster", tally.no_whole_cluster)
    + row("slots freed", tally.slots_freed)
    + row("other events refused", tally.other_refusals)
}

fn contention_section(traffic: Traffic, allocations: Int) -> Text {
  "Contention\n"
    + share_row("allocations served locally", traffic.local_allocations, allocations)
    + row("shared locks taken", traffic.shared_locks.taken)
}

fn wait_rows(traffic: Traffic) -> Text {
  shared = traffic.shared_locks
  own = traffic.own_locks
  row("shared locks timed", shared.timed)
    + share_row("waits of {long_wait.micros()} us or more", shared.long_waits, shared.timed)
    + line("mean wait in ns", mean_wait_ns(shared))
    + row("own cache locks timed", own.timed)
    + share_row("own waits of {long_wait.micros()} us or more", own.long_waits, own.timed)
    + line("mean own wait in ns", mean_wait_ns(own))
}

fn mean_wait_ns<n>(locks: Locks<n>) -> Text {
  ratio(F64(locks.waited.micros()) * 1000.0, locks.timed, places: 0)
}

fn draws_section(traffic: Traffic) -> Text {
  "Clusters moved\n"
    + row("drawn wholly free", traffic.whole_draws)
    + row("drawn partly used", traffic.partial_draws)
    + row("recalls under pressure", traffic.recalls)
    + row("given back in recalls", traffic.recalled_clusters)
}

fn slots_section(totals: Totals, slots: Int) -> Text {
  "Slots at the end\n"
    + share_row("allocated", totals.allocated, slots)
    + share_row("cached", totals.cached, slots)
    + share_row("free", totals.free, slots)
}

fn fragmentation_section(measured: Fragmentation, totals: Totals) -> Text {
  "Fragmentation\n"
    + row("wholly free clusters", measured.wholly_free)
    + row("partly used clusters", measured.partly_used)
    + row("full clusters", measured.full)
    + row("cached clusters", measured.cached)
    + row("runs of unallocated slots", measured.runs)
    + row("longest run", measured.longest_run)
    + line("free slots that are scattered", percent(measured.scattered, totals.free))
}

fn losses_section(measured: Fragmentation, totals: Totals, slots: Int) -> Text {
  "Slots lost to partial clusters\n"
    + share_row("in caches", totals.cached, slots)
    + share_row("in the pool", measured.scattered, slots)
    + share_row("in all", totals.cached + measured.scattered, slots)
}

fn line(label: Str, value: Str, note: Str = "") -> Text {
  "  {label.pad_end(32)}{value.pad_start(14)}{note}\n"
}

fn row(label: Str, count: Int) -> Text { line(label, count.with_commas()) }

fn share_row(label: Str, count: Int, whole: Int) -> Text {
  line(label, count.with_commas(), percent(count, whole).pad_start(9))
}

fn percent(part: Int, whole: Int) -> Text { ratio(100.0 * F64(part), whole, places: 1, unit: "%") }

// A dash stands for a ratio that has nothing to divide by.
fn ratio(amount: F64, count: Int, places: Size, unit: Str = "") -> Text {
  if count == 0 { "-" } else { "{(amount / F64(count)).to_fixed(places)}{unit}" }
}
