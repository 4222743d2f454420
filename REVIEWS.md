# Reviews

## 2027-01-07, at fcd7a23
One bug, which is about speed. No wrong answer, lost slot or panic was found.

### Bug: a long trace with many huge pages takes minutes
    awk 'BEGIN { for (i = 0; i < 15000000; i++) {
      print i % 4, "huge", 1, i % 500; print i % 4, "in", 1, (i + 250) % 500 } }' > huge.trace
    tmp/main --replay huge.trace

- **Right:** seconds. README.md says that "a trace of 30 million events takes 6 to 22 seconds", with
  no exception for huge pages, and the ticket for replays says that real traces are that long. This
  one keeps the default device a quarter full, so the exception for a crowded one doesn't apply.
- **Seen:** a report after 213 s. With `out` in place of `huge` it took 8.5 s, and with a third of
  the pages huge, 68 s. The time grows with the cluster size: the first 2 million lines took 15 s,
  and 28 s with `--cluster-size 512`.

### For the owner to decide
1. **One spell of pressure can spoil the whole reserve.** This is NOTES.md's open question. Once
   the other slots are taken, ordinary pages get reserved ones, and stay there after the pressure
   has passed. With `--reserve 40`, page out 262,144 ordinary pages, bring back all but every 256th,
   and ask for 40 huge pages. All 40 are refused, on a device that's 0.4% full. No row of the report
   says that the reserve was used, so it may seem that reserving doesn't help. Should the reserve be
   strict, or its use be reported?
2. **A large device stops far short of its fill, with no warning.** The default operations run out
   first. At the default fill of 90, `--slots 2097152` ended 79% full, `--slots 4194304` 59%, and
   `--slots 16777216` 21%. README.md only says that the fill is an average, and not that a larger
   device needs more `--operations`. Should the program or README.md say so?
3. **A stray CR changes answers, with no warning.** Only LF and CR LF end a line, so any other CR is
   part of a name or a comment. `0 out 1 a\r\n0 in 1 a\r` answers `2: refused: not out`. A trace
   that begins with a comment, and whose lines all end in CR alone, has no events and exits with 0.
   Should those be bad lines?

### What was tried
- 4,000 random traces, on devices of up to 400 slots with up to 20 workers and 30 stripes, with
  short clusters and reserves from none to all. A separate model agreed with every answer, and with
  the report's counts apart from locks. It checked which stripe or cache a cluster came from, but
  not the order within a stripe.
- 400 random loads on up to 200 real threads, from nearly empty to overfull. All passed their
  audits, and their figures added up. The largest `--fill` and `--batch` work too.
- The edges of `--reserve`, numbers that overflow, names that look like comments or events or aren't
  UTF-8, a name of 300 MB, and a byte-order mark and a CR LF that arrive in pieces.
- A trace that's missing, a folder, a link or a pipe, or lacks its last newline, closed standard
  streams, and the program's answers fed back to it.
- Traces of 30 million events with few huge pages (up to 23 s), 10 million short-lived processes,
  and a device of 268 million slots. Memory was about what README.md says.
