Device
  slots                                        6
  clusters                                     3
  stripes                                      1
  workers                                      1
  reserved clusters                            2

Trace
  events                                      10
  ordinary pages out                           6
  of those, in reserved clusters               3
  refused, as the device was full              0
  huge pages out                               0
  refused, with no whole cluster               1
  slots freed                                  3
  other events refused                         0

Contention
  allocations served locally                   1    16.7%
  shared locks taken                          21

Clusters moved
  drawn wholly free                            4
  drawn partly used                            1
  recalls under pressure                       3
  given back in recalls                        0

Slots at the end
  allocated                                    3    50.0%
  cached                                       1    16.7%
  free                                         2    33.3%

Fragmentation
  wholly free clusters                         0
  partly used clusters                         2
  full clusters                                0
  cached clusters                              1
  runs of unallocated slots                    3
  longest run                                  1
  free slots that are scattered           100.0%

Slots lost to partial clusters
  in caches                                    1    16.7%
  in the pool                                  2    33.3%
  in all                                       3    50.0%
