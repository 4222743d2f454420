Device
  slots                                       12
  clusters                                     3
  stripes                                      2
  workers                                      3

Trace
  events                                       7
  ordinary pages out                           7
  refused, as the device was full              0
  huge pages out                               0
  refused, with no whole cluster               0
  slots freed                                  0
  other events refused                         0

Contention
  allocations served locally                   3    42.9%
  shared locks taken                          11

Clusters moved
  drawn wholly free                            3
  drawn partly used                            1
  recalls under pressure                       1
  given back in recalls                        2

Slots at the end
  allocated                                    7    58.3%
  cached                                       2    16.7%
  free                                         3    25.0%

Fragmentation
  wholly free clusters                         0
  partly used clusters                         1
  full clusters                                1
  cached clusters                              1
  runs of unallocated slots                    2
  longest run                                  3
  free slots that are scattered           100.0%

Slots lost to partial clusters
  in caches                                    2    16.7%
  in the pool                                  3    25.0%
  in all                                       5    41.7%
