// Moving a cluster from its stripe to a cache, and back.
part of swap

// Moves a cluster from the stripe to the empty cache, and allocates from it before anyone can take
// it away. The caller holds both locks.
fn Worker.draw(edit self, stripe: Size, zone: Zone, want: Want, caller: Caller) -> Slot? {
  var cluster = try Shards.lend(stripe, zone, want, @number)
  slot = cluster.allocate(caller) else panic("a full cluster was lent")
  Shards.fill(@cache, cluster, want)
  match want {
    :wholly_free => @traffic.whole_draws += 1
    :partly_used => @traffic.partial_draws += 1
  }

  slot
}

// Gives the cached cluster back to the pool, and says which it was.
pub fn Worker.give_back(edit self) -> ignorable Loan? {
  loan = try @own_loan()
  asked = @traffic.shared_locks.ask_for_lock()
  atomic Shards[@cache, @swap.layout.home_of(loan.first).stripe] {
    @traffic.shared_locks.got_lock(asked)

    // Another thread may have emptied the cache before the locks were taken.
    if Shards.loan(@cache) != loan { return none }
    @swap.send_home(@number)
  }

  loan
}

fn Worker.own_loan(edit self) -> Loan? {
  asked = @traffic.own_locks.ask_for_lock()
  loan = Shards.loan(@cache)
  @traffic.own_locks.got_lock(asked)
  loan
}

// Moves a worker's cluster to its home stripe, or returns false if it has none. The caller holds
// both locks.
fn Swap.send_home(self, worker: Size) -> ignorable Bool {
  cluster = Shards.drain(@cache_key(worker)) else return false
  home = @layout.home_of(cluster.first)
  Shards.take_back(home.stripe, home.index, cluster)
  true
}
