import ./fixtures { ann, bo }

test "a new cluster hands out its slots in order, until it's full" {
  var cluster = Cluster.new(Span { first: 8, size: 2 })
  expect cluster.usage() == :wholly_free
  expect cluster.allocate(ann) == 8
  expect cluster.usage() == :partly_used
  expect cluster.allocate(bo) == 9
  expect cluster.usage() == :full
  expect cluster.allocate(ann) is none
}

test "a slot is freed once, and only for its holder" {
  var cluster = Cluster.new(Span { first: 8, size: 2 })
  expect cluster.allocate(ann) == 8
  expect cluster.free(ann, 9) == :not_allocated
  expect cluster.free(bo, 8) == :held_by_another
  expect cluster.free(ann, 8) == :freed
  expect cluster.free(ann, 8) == :not_allocated
  expect cluster.usage() == :wholly_free
}

test "a second free can't take a slot from its next holder" {
  var cluster = Cluster.new(Span { first: 0, size: 1 })
  expect cluster.allocate(ann) == 0
  expect cluster.free(ann, 0) == :freed
  expect cluster.allocate(bo) == 0
  expect cluster.free(ann, 0) == :held_by_another
  expect cluster.allocate(ann) is none
}

test "only a full-sized cluster that nobody holds any of suits a huge page" {
  var cluster = Cluster.new(Span { first: 8, size: 2 })
  expect cluster.suits_huge(2) and not cluster.suits_huge(3)
  expect cluster.allocate(ann) == 8
  expect not cluster.suits_huge(2)
  expect cluster.free(ann, 8) == :freed

  cluster.allocate_all(bo)
  expect cluster.holders == [bo, bo] and cluster.usage() == :full
  expect cluster.allocate(ann) is none
}
