import ../fixtures { ann, bo }

test "a freed slot goes back to its cluster in another worker's cache"
    with Shards = small.new_shards() {
  expect allocate_many(0, 4) == [0, 1, 2, 3]
  expect small.free(1, ann, 1) == :freed
  expect allocate_many(1, 1) == [4]
  expect allocate_many(0, 1) == [1]
}

test "a slot that isn't the caller's can't be freed" with Shards = small.new_shards() {
  expect allocate_many(0, 5) == [0, 1, 2, 3, 8]
  worker = each(0, 1)
  for slot in [4, 9, 12, -1, Int.max_value(), Int.min_value()] {
    expect small.free(worker, ann, slot) == :not_allocated
  }

  for slot in [0, 8] {
    expect small.free(worker, bo, slot) == :held_by_another
    expect small.free(worker, ann, slot) == :freed
    expect small.free(worker, ann, slot) == :not_allocated
  }
}
