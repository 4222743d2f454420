import ./fixtures { device }
import ./snapshot { Snapshot, view }

test "each figure goes in its own row" {
  swap = device(20, cluster_size: 4, stripes: 2, workers: 3)
  load = Load { operations: 1500, fill: 200, batch: 13, seed: 1 }
  ending = Ending {
    traffic: Traffic {
      local_allocations: 1900,
      whole_draws: 60,
      partial_draws: 40,
      recalls: 7,
      recalled_clusters: 9,
      shared_locks: Locks { taken: 850, timed: 50, long_waits: 2, waited: 6us },
      own_locks: Locks { taken: 4040, timed: 40, long_waits: 3, waited: 14us },
    },
    snapshot: Snapshot {
      clusters: [
        view(0, ".x..", :pooled(:partly_used)),
        view(4, "....", :pooled(:wholly_free)),
        view(8, ".xx.", :cached(0)),
        view(12, "xxx.", :pooled(:partly_used)),
        view(16, "x.x.", :pooled(:partly_used)),
      ],
    },
  }

  tally = Tally { allocated: 2000, device_full: 8, freed: 1992, second_frees: 11 }
  expect load_text(swap, load, Outcome { tally, elapsed: 2500us, ending }) == """
    Device
      slots                                       20
      clusters                                     5
      stripes                                      2
      workers                                      3

    Load
      most slots in a batch                       13
      allocations                              2,000
      refused, as the device was full              8
      frees                                    1,992
      second frees, all refused                   11
      milliseconds                               2.5
      million operations a second                1.6

    Contention
      allocations served locally               1,900    95.0%
      shared locks taken                         850
      shared locks timed                          50
      waits of 2 us or more                        2     4.0%
      mean wait in ns                            120
      own cache locks timed                       40
      own waits of 2 us or more                    3     7.5%
      mean own wait in ns                        350

    Clusters moved
      drawn wholly free                           60
      drawn partly used                           40
      recalls under pressure                       7
      given back in recalls                        9

    Slots at the end
      allocated                                    8    40.0%
      cached                                       2    10.0%
      free                                        10    50.0%

    Fragmentation
      wholly free clusters                         1
      partly used clusters                         3
      full clusters                                0
      cached clusters                              1
      runs of unallocated slots                    6
      longest run                                  7
      free slots that are scattered            60.0%

    Slots lost to partial clusters
      in caches                                    2    10.0%
      in the pool                                  6    30.0%
      in all                                       8    40.0%

    """
}

test "a replay's counts go in their own rows, and only its ordinary pages can be served locally" {
  swap = device(4, cluster_size: 4, stripes: 1, workers: 1)
  outcome = replay.Outcome {
    tally: replay.Tally {
      events: 1000,
      ordinary_out: 200,
      device_full: 3,
      huge_out: 40,
      no_whole_cluster: 5,
      slots_freed: 360,
      other_refusals: 7,
    },
    ending: Ending {
      traffic: Traffic { local_allocations: 150, shared_locks: Locks { taken: 850, timed: 50 } },
      snapshot: Snapshot { clusters: [view(0, "....", :pooled(:wholly_free))] },
    },
  }

  expect replay_text(swap, outcome).lines()[6..20] == [
    "Trace",
    "  events                                   1,000",
    "  ordinary pages out                         200",
    "  refused, as the device was full              3",
    "  huge pages out                              40",
    "  refused, with no whole cluster               5",
    "  slots freed                                360",
    "  other events refused                         7",
    "",
    "Contention",
    "  allocations served locally                 150    75.0%",
    "  shared locks taken                         850",
    "",
    "Clusters moved",
  ]
}

test "each kind of cluster is counted in its own row" {
  measured = Fragmentation { wholly_free: 1, partly_used: 2, full: 3, cached: 4 }
  expect fragmentation_section(measured, Totals {}).lines()[1..5] == [
    "  wholly free clusters                         1",
    "  partly used clusters                         2",
    "  full clusters                                3",
    "  cached clusters                              4",
  ]
}

test percent {
  1, 3 => "33.3%"
  3, 3 => "100.0%"
  0, 0 => "-"
}
