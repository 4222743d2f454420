import ../fixtures { ann }

test "each worker takes a whole cluster of its own" with Shards = small.new_shards() {
  expect allocate_many(0, 2) == [0, 1]
  expect allocate_many(1, 2) == [4, 5]
  expect allocate_many(0, 3) == [2, 3, 8]
}

test "a worker uses only its own cache until its cluster is used up"
    with Shards = small.new_shards() {
  expect allocate_many(0, 4) == [0, 1, 2, 3]
  expect small.free(0, ann, 2) == :freed
  expect allocate_many(0, 1) == [2]
  expect Shards.lend.calls.size == 1
  expect Shards.take_back never called
  expect Shards.free_pooled never called
}

test "a partly used cluster is drawn only when no cluster is wholly free"
    with Shards = small.new_shards() {
  expect allocate_many(0, 1) == [0]
  expect small.give_back(0) == Loan { first: 0, drawn_as: :wholly_free }
  expect small.give_back(0) is none
  expect allocate_many(1, 9) == [4, 5, 6, 7, 8, 9, 10, 11, 1]
}
