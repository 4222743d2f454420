import ../fixtures { ann }
import ../snapshot { Totals, view }

test "a snapshot shows where each cluster is, and who holds its slots"
    with Shards = small.new_shards() {
  expect allocate_many(0, 5) == [0, 1, 2, 3, 8]
  expect small.free(1, ann, 1) == :freed
  expect small.snapshot().clusters == [
    view(0, "x.xx", :pooled(:partly_used)),
    view(4, "....", :pooled(:wholly_free)),
    view(8, "x...", :cached(0)),
  ]
  expect small.snapshot().totals() == Totals { allocated: 4, cached: 3, free: 5 }
}
