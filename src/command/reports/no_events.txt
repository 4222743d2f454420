Device
  slots                                1,000,000
  clusters                                 3,907
  stripes                                     16
  workers                                     20

Trace
  events                                       0
  ordinary pages out                           0
  refused, as the device was full              0
  huge pages out                               0
  refused, with no whole cluster               0
  slots freed                                  0
  other events refused                         0

Contention
  allocations served locally                   0        -
  shared locks taken                           0

Clusters moved
  drawn wholly free                            0
  drawn partly used                            0
  recalls under pressure                       0
  given back in recalls                        0

Slots at the end
  allocated                                    0     0.0%
  cached                                       0     0.0%
  free                                 1,000,000   100.0%

Fragmentation
  wholly free clusters                     3,907
  partly used clusters                         0
  full clusters                                0
  cached clusters                              0
  runs of unallocated slots                    1
  longest run                          1,000,000
  free slots that are scattered             0.0%

Slots lost to partial clusters
  in caches                                    0     0.0%
  in the pool                                  0     0.0%
  in all                                       0     0.0%
