Device
  slots                                       16
  clusters                                     4
  stripes                                      2
  workers                                      2

Trace
  events                                       4
  ordinary pages out                           1
  refused, as the device was full              0
  huge pages out                               2
  refused, with no whole cluster               0
  slots freed                                  9
  other events refused                         0

Contention
  allocations served locally                   0     0.0%
  shared locks taken                           8

Clusters moved
  drawn wholly free                            1
  drawn partly used                            0
  recalls under pressure                       0
  given back in recalls                        0

Slots at the end
  allocated                                    0     0.0%
  cached                                       4    25.0%
  free                                        12    75.0%

Fragmentation
  wholly free clusters                         3
  partly used clusters                         0
  full clusters                                0
  cached clusters                              1
  runs of unallocated slots                    1
  longest run                                 16
  free slots that are scattered             0.0%

Slots lost to partial clusters
  in caches                                    4    25.0%
  in the pool                                  0     0.0%
  in all                                       4    25.0%
