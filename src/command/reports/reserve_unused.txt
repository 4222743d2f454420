Device
  slots                                       16
  clusters                                     4
  stripes                                      1
  workers                                      1
  reserved clusters                            2

Trace
  events                                       2
  ordinary pages out                           2
  of those, in reserved clusters               0
  refused, as the device was full              0
  huge pages out                               0
  refused, with no whole cluster               0
  slots freed                                  0
  other events refused                         0

Contention
  allocations served locally                   1    50.0%
  shared locks taken                           2

Clusters moved
  drawn wholly free                            1
  drawn partly used                            0
  recalls under pressure                       0
  given back in recalls                        0

Slots at the end
  allocated                                    2    12.5%
  cached                                       2    12.5%
  free                                        12    75.0%

Fragmentation
  wholly free clusters                         3
  partly used clusters                         0
  full clusters                                0
  cached clusters                              1
  runs of unallocated slots                    1
  longest run                                 14
  free slots that are scattered             0.0%

Slots lost to partial clusters
  in caches                                    2    12.5%
  in the pool                                  0     0.0%
  in all                                       2    12.5%
