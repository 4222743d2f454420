import sim
import ./fixtures { ann, bo }

fn one(first: Size) -> Span { Span { first, size: 1 } }

test "each process has its own names, which can be used again" {
  var pages = Pages()
  pages.add(ann, "a", one(0))
  expect pages.has(ann, "a") and not pages.has(ann, "A") and not pages.has(bo, "a")
  expect pages.remove(bo, "a") is none and pages.remove(ann, "b") is none

  pages.add(bo, "a", one(1))
  expect pages.remove(ann, "a") == one(0) and pages.remove(ann, "a") is none
  expect pages.has(bo, "a")

  pages.add(ann, "a", one(2))
  expect pages.remove(ann, "a") == one(2)
}

test "a process's pages are removed together, lowest first" {
  var pages = Pages()
  pages.add(ann, "a", one(9))
  pages.add(bo, "b", one(1))
  pages.add(ann, "b", Span { first: 4, size: 4 })
  pages.add(ann, "c", one(0))
  expect pages.remove_all(ann) == [one(0), Span { first: 4, size: 4 }, one(9)]
  expect pages.remove_all(ann) == []

  var left = List<(Caller, Span)>()
  pages.for_each((process, span) => left.push((process, span)))
  expect left == [(bo, one(1))]
}

test "a page keeps its slots, at the ends of the largest device too" {
  span = each(one(0), one((1 << 32) - 1), Span { first: 0, size: 1 << 32 })
  var pages = Pages()
  pages.add(ann, "a", span)
  expect pages.remove(ann, "a") == span
}

test "a process's table shrinks with its pages, and goes with the last one" {
  var pages = Pages()
  for slot in 0..100 { pages.add(ann, "{slot}", one(slot)) }
  for slot in 0..100 {
    table = pages.by_process[ann]
    expect 2 * table.most < 3 * table.by_name.size
    expect pages.remove(ann, "{slot}") == one(slot)
  }

  expect pages.by_process.is_empty()
}

// Pages go out or come back in until the process has `count`. Each is named after its slot.
fn Pages.resize(edit self, process: Caller, count: Size) {
  had = @by_process.get(process)?.by_name.size else 0
  for slot in had..count { @add(process, "{slot}", one(slot)) }
  for slot in count..had { expect @remove(process, "{slot}") == one(slot) }
}

// A copy has each entry and name, and a hash table as large as the original's. It leaves out the
// room for more entries, and what the allocator loses, so those are measured by hand.
fn Pages.bytes(self) -> Int {
  var copies = List<Pages>()
  copies.reserve(1)
  sim.bytes_allocated(() => copies.push(self))
}

test "pages that came back in leave no memory behind" {
  var pages = Pages(), fresh = Pages()
  pages.resize(ann, 1100)
  pages.resize(ann, 300)
  fresh.resize(ann, 300)
  expect pages.bytes() <= fresh.bytes()
}

type PageCount = Int where 0 <= it <= 300

test "memory follows the pages that are out, in any order" (steps: List<(Bool, PageCount)>) {
  var pages = Pages()
  for (is_ann, count) in steps {
    pages.resize(if is_ann { ann } else { bo }, count)

    var out = 0
    pages.for_each((_, _) => { out += 1 })
    expect pages.bytes() <= 100 * out + 2 * 100
  }
}
