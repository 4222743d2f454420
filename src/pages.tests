const ann = Caller(1)
const bo = Caller(2)

fn one(first: Size) -> Span { Span { first, size: 1 } }

test "each process has its own names, which can be used again" {
  var pages = Pages()
  pages.add(ann, "a", one(0))
  expect pages.has(ann, "a") and not pages.has(ann, "A") and not pages.has(bo, "a")
  expect pages.remove(bo, "a") is none and pages.remove(ann, "b") is none

  pages.add(bo, "a", one(1))
  expect pages.remove(ann, "a") == one(0) and pages.remove(ann, "a") is none
  expect pages.has(bo, "a")

  pages.add(ann, "a", one(2))
  expect pages.remove(ann, "a") == one(2)
}

test "a process's pages are removed together, lowest first" {
  var pages = Pages()
  pages.add(ann, "a", one(9))
  pages.add(bo, "b", one(1))
  pages.add(ann, "b", Span { first: 4, size: 4 })
  pages.add(ann, "c", one(0))
  expect pages.remove_all(ann) == [one(0), Span { first: 4, size: 4 }, one(9)]
  expect pages.remove_all(ann) == []

  var left = List<(Caller, Span)>()
  pages.for_each((process, span) => left.push((process, span)))
  expect left == [(bo, one(1))]
}

test "a process's table shrinks with its pages, and goes with the last one" {
  var pages = Pages()
  for slot in 0..100 { pages.add(ann, "{slot}", one(slot)) }
  for slot in 0..100 {
    table = pages.by_process[ann]
    expect table.most < 4 * table.by_name.size
    expect pages.remove(ann, "{slot}") == one(slot)
  }

  expect pages.by_process.is_empty()
}
