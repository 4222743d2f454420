// The terms by which the claims in recalls.stet and huge.stet say where a call has already looked,
// and found nothing. None of this runs.
part of swap

// Whether each of the first `stripes` has been asked for both kinds of cluster in this zone, and
// had neither.
spec fn had_no_slot(asked: Zone, stripes: Int) -> Bool {
  every number in 0..stripes {
    Worker.draw(stripe: number, zone: asked, want: :wholly_free) returned none
      and Worker.draw(stripe: number, zone: asked, want: :partly_used) returned none
  }
}

spec fn zone_had_no_huge(asked: Zone, stripes: Int) -> Bool {
  every number in 0..stripes {
    Swap.huge_from_stripe(stripe: number, zone: asked) returned none
  }
}

spec fn reserve_had_no_huge(layout: Layout) -> Bool {
  if layout.has_reserve() { zone_had_no_huge(:reserved, layout.stripes) }
}

spec fn pool_had_no_huge(layout: Layout) -> Bool {
  reserve_had_no_huge(layout) and zone_had_no_huge(:general, layout.stripes)
}

spec fn caches_had_no_huge(workers: Int) -> Bool {
  every number in 0..workers { Swap.huge_from_cache(worker: number) returned none }
}
