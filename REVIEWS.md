# Reviews

## 2027-01-07, at fcd7a23
One bug, which is about speed. No wrong answer, lost slot or panic was found.

### Bug: a long trace with many huge pages takes minutes
    awk 'BEGIN { for (i = 0; i < 15000000; i++) {
      print i % 4, "huge", 1, i % 500; print i % 4, "in", 1, (i + 250) % 500 } }' > huge.trace
    tmp/main --replay huge.trace

- **Right:** seconds. README.md says that "a trace of 30 million events takes 6 to 22 seconds", with
  no exception for huge pages, and the ticket for replays says that real traces are that long. This
  one keeps the default device a quarter full, so the exception for a crowded one doesn't apply.
- **Seen:** a report after 213 s. With `out` in place of `huge` it took 8.5 s, and with a third of
  the pages huge, 68 s. The time grows with the cluster size: the first 2 million lines took 15 s,
  and 28 s with `--cluster-size 512`.

### For the owner to decide
1. **One spell of pressure can spoil the whole reserve.** This is NOTES.md's open question. Once
   the other slots are taken, ordinary pages get reserved ones, and stay there after the pressure
   has passed. With `--reserve 40`, page out 262,144 ordinary pages, bring back all but every 256th,
   and ask for 40 huge pages. All 40 are refused, on a device that's 0.4% full. No row of the report
   says that the reserve was used, so it may seem that reserving doesn't help. Should the reserve be
   strict, or its use be reported?
2. **A large device stops far short of its fill, with no warning.** The default operations run out
   first. At the default fill of 90, `--slots 2097152` ended 79% full, `--slots 4194304` 59%, and
   `--slots 16777216` 21%. README.md only says that the fill is an average, and not that a larger
   device needs more `--operations`. Should the program or README.md say so?
3. **A stray CR changes answers, with no warning.** Only LF and CR LF end a line, so any other CR is
   part of a name or a comment. `0 out 1 a\r\n0 in 1 a\r` answers `2: refused: not out`. A trace
   that begins with a comment, and whose lines all end in CR alone, has no events and exits with 0.
   Should those be bad lines?

### What was tried
- 4,000 random traces, on devices of up to 400 slots with up to 20 workers and 30 stripes, with
  short clusters and reserves from none to all. A separate model agreed with every answer, and with
  the report's counts apart from locks. It checked which stripe or cache a cluster came from, but
  not the order within a stripe.
- 400 random loads on up to 200 real threads, from nearly empty to overfull. All passed their
  audits, and their figures added up. The largest `--fill` and `--batch` work too.
- The edges of `--reserve`, numbers that overflow, names that look like comments or events or aren't
  UTF-8, a name of 300 MB, and a byte-order mark and a CR LF that arrive in pieces.
- A trace that's missing, a folder, a link or a pipe, or lacks its last newline, closed standard
  streams, and the program's answers fed back to it.
- Traces of 30 million events with few huge pages (up to 23 s), 10 million short-lived processes,
  and a device of 268 million slots. Memory was about what README.md says.

## 2027-01-07, second review, at 15d0f59
One small bug, which is about memory. No wrong answer, lost slot or panic was found. The code hasn't
changed since the review above, so its bug and its questions still stand.

### Bug: a replay can need four times the memory a page that README.md gives
    awk 'BEGIN { for (p = 0; p < 7000; p++) {
      for (i = 0; i < 1100; i++) print p % 4, "out", p, i
      for (i = 300; i < 1100; i++) print p % 4, "in", p, i } }' > back.trace
    tmp/main --replay back.trace --slots 4194304

Each process pages out 1,100 pages and brings 800 back, so at most 2,100,800 are ever out.

- **Right:** about 330 MiB at most. README.md gives "about 70 bytes for each page that's out", 80 for
  each process, and up to 48 a slot, with no exception for pages that came back in. The program
  doesn't check that the machine has enough, so those figures are all that a user has to go by.
- **Seen:** a peak of 753 MiB, which is about 280 bytes a page. A trace that pages out just the 300
  that stay took 316 MiB. With four times the processes and slots, the two took 2,999 and 1,254 MiB.
  Processes of 500 to 1,500 pages that each kept 30% took 669 MiB, so it needs no special sizes.

### For the owner to decide
1. **A trace file that changes during a replay can give other answers, with no warning.** Each of
   these exited with 0, by name and on standard input. Should they be errors, as it is when the file
   is cut short during the replay?
   - Whatever is appended after the start is left out, even the rest of a line. A file of 100,002
     lines ended in `0 exit 1` at the start, and in `0 exit 12` long before the replay got there.
     The replay freed process 1's 100,000 slots. A recorder that's still running could do this.
   - If the file is overwritten in place by one as long, the replay runs the start of the old trace
     and the rest of the new one.
2. **With large batches, even the average misses the fill.** README.md says that the fill is an
   average. At the default of 90, `--batch 58982`, the largest allowed, ended 78% full on average
   over 40 seeds. `--workers 1 --batch 235929` averaged 64%, and 62% over 100 seeds with five times
   the operations. The default batch does it on a tiny device: `--slots 128 --cluster-size 8`
   averaged 84% in short runs. `--batch 10000` was on target. Should README.md give this limit?
3. **With more workers than cores, one run's mean wait says little.** On 4 cores, ten runs of
   `--workers 16 --fill 20 --slots 2048` showed from 43,626 to 338,291 ns, while ten at the defaults
   showed 96 to 111. Someone who compares two designs by one run of each could pick the wrong one.
   Should the report or README.md warn of that?

### What was tried
- 3,000 random traces against a separate model that also has what the first review left out: the
  order within a stripe, the count of shared locks and the percentages. It agreed with every answer
  and every figure, on up to 3,000 slots, with workers and stripes up to their limit.
- The same traces against a build from before `--reserve` (28d737b). With no reserve, and with 0,
  the output was the same, byte for byte.
- The fill over many seeds, with shares of a few slots and with the largest batches. Loads of up to
  240 workers at the default operations, and loads held to one core or two.
- Process numbers and page names in patterns that might collide in a table, long names, 8 million
  pages out at once, and a trace of 5 GB. None slowed an event much.
- 30 million ordinary events on a half-full device, with large reserves and many workers. They took
  16 to 37 s, and 81 s with 240 workers and every cluster reserved, where each page takes a recall.
- A trace that's renamed over, deleted, cut short, or has its own answers appended while it runs.
  Traces joined end to end, in UTF-16, or with NULs and form feeds.
- Odd file names, odd and repeated options, a terminal, pipes that don't block, signals, a limit on
  the output's size (exit 3) and one on memory (exit 102).
