test "a give-back leaves a cluster that was drawn while it waited for the locks"
    with Shards = small.new_shards() {
  expect allocate_many(1, 1) == [4]
  Shards.loan.answer_next(Loan { first: 0, drawn_as: :wholly_free })
  expect small.give_back(1) is none
  expect Shards.drain never called
}
