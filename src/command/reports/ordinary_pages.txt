Device
  slots                                       14
  clusters                                     4
  stripes                                      2
  workers                                      2

Trace
  events                                      10
  ordinary pages out                           6
  refused, as the device was full              0
  huge pages out                               0
  refused, with no whole cluster               0
  slots freed                                  3
  other events refused                         1

Contention
  allocations served locally                   3    50.0%
  shared locks taken                          11

Clusters moved
  drawn wholly free                            3
  drawn partly used                            0
  recalls under pressure                       0
  given back in recalls                        0

Slots at the end
  allocated                                    3    21.4%
  cached                                       7    50.0%
  free                                         4    28.6%

Fragmentation
  wholly free clusters                         1
  partly used clusters                         1
  full clusters                                0
  cached clusters                              2
  runs of unallocated slots                    3
  longest run                                  5
  free slots that are scattered            50.0%

Slots lost to partial clusters
  in caches                                    7    50.0%
  in the pool                                  2    14.3%
  in all                                       9    64.3%
