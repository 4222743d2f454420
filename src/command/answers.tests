// What a replay prints with --answers.
import server/scenarios
import ../main { expect_printed, huge_trace }

// Each line of a trace comes with the answer to it.
fn expect_answers(options: Str, lines: [(Str, Str)]) {
  var input = "", answers = ""
  for index, (line, answer) in lines {
    input.add("{line}\n")
    answers.add("{index + 1}: {answer}\n")
  }

  expect_printed(options, input, answers)
}

// Ordinary pages

test "each answer has its line's number, and each process has its own pages" with scenarios {
  input = """
    # worker event process page
    0 out 7 a
    1 out 7 b

    0\tout  4294967295 a
    1 out 7 a
    1 huge 7 a
    1 in 7 a
    1 in 7 a
    0 in 8 b
    0 out 7 a
    1 exit 7
    1 exit 7
    0 in 4294967295 a
    """

  expect_printed("--workers 2 --slots 16 --cluster-size 4", input, """
    2: slot 0
    3: slot 4
    5: slot 1
    6: refused: already out
    7: refused: already out
    8: freed 1
    9: refused: not out
    10: refused: not out
    11: slot 0
    12: freed 2
    13: freed 0
    14: freed 1

    """)
}

test "a number may have leading zeros, and a name is any word, compared exactly" with scenarios {
  expect_answers("--workers 2 --slots 8 --cluster-size 4", [
    ("\u{feff}00 out 007 a", "slot 0"),
    ("0 out 7 A", "slot 1"),
    ("0 out 7 #", "slot 2"),
    ("0 out 7 é", "slot 3"),
    ("01 out 07 a", "refused: already out"),
    ("1 in 7 #", "freed 1"),
    ("1 in 7 e", "refused: not out"),
    ("1 exit 0007", "freed 3"),
  ])
}

test "a full device refuses a page, and an exit makes room for a huge one" with scenarios {
  expect_answers("--workers 2 --slots 4 --cluster-size 2", [
    ("0 out 1 a", "slot 0"),
    ("1 out 1 b", "slot 2"),
    ("0 out 1 c", "slot 1"),
    ("0 out 1 d", "slot 3"),
    ("1 out 1 e", "refused: device full"),
    ("1 in 1 e", "refused: not out"),
    ("1 in 1 a", "freed 1"),
    ("1 out 1 e", "slot 0"),
    ("0 exit 1", "freed 4"),
    ("0 huge 1 e", "slots 2-3"),
  ])
}

// Huge pages

test "a huge page passes over the short cluster, and is freed whole" with scenarios {
  expect_answers("--workers 2 --slots 14 --cluster-size 4", [
    ("0 out 1 a", "slot 0"),
    ("1 huge 1 H", "slots 4-7"),
    ("1 huge 2 H", "slots 8-11"),
    ("1 huge 2 I", "refused: no whole cluster"),
    ("0 out 1 b", "slot 1"),
    ("1 out 2 a", "slot 12"),
    ("0 in 1 H", "freed 4"),
    ("0 huge 2 I", "slots 4-7"),
    ("1 exit 2", "freed 9"),
  ])
}

test "a huge page's slots are reused from the highest down" with scenarios {
  expect_answers("--workers 1 --slots 8 --cluster-size 4", [
    ("0 huge 1 h", "slots 0-3"),
    ("0 in 2 h", "refused: not out"),
    ("0 in 1 h", "freed 4"),
    ("0 in 1 h", "refused: not out"),
    ("0 out 1 a", "slot 3"),
    ("0 out 1 b", "slot 2"),
    ("0 huge 1 h", "slots 4-7"),
    ("0 exit 1", "freed 6"),
  ])
}

test "a huge page takes an unused cluster from the lowest-numbered cache" with scenarios {
  expect_printed("--workers 3 --slots 12 --cluster-size 4", huge_trace, """
    1: slot 0
    2: slot 4
    3: slot 8
    4: refused: no whole cluster
    5: refused: not out
    6: freed 1
    7: freed 1
    8: slots 4-7
    9: slot 8
    10: refused: no whole cluster
    11: freed 1
    12: freed 1
    13: slots 0-3
    14: slots 8-11
    15: freed 4

    """)
}

test "a huge page is a single slot if a cluster is" with scenarios {
  expect_answers("--workers 2 --slots 3 --cluster-size 1", [
    ("0 huge 1 h", "slots 0-0"),
    ("1 out 1 a", "slot 1"),
    ("0 huge 1 i", "slots 2-2"),
    ("1 huge 1 j", "refused: no whole cluster"),
    ("0 in 1 a", "freed 1"),
    ("0 huge 1 j", "slots 1-1"),
    ("1 in 1 h", "freed 1"),
    ("1 out 1 a", "slot 0"),
    ("0 exit 1", "freed 3"),
  ])
}

test "a device that's smaller than a cluster only serves ordinary pages" with scenarios {
  expect_answers("--workers 2 --slots 3 --cluster-size 4", [
    ("0 huge 1 h", "refused: no whole cluster"),
    ("0 out 1 a", "slot 0"),
    ("1 out 1 b", "slot 1"),
    ("0 out 1 c", "slot 2"),
    ("1 out 1 d", "refused: device full"),
    ("1 exit 1", "freed 3"),
    ("0 huge 1 h", "refused: no whole cluster"),
  ])
}

// The reserve

test "a huge page takes the reserved cluster first, which stays reserved" with scenarios {
  expect_answers("--workers 1 --slots 12 --cluster-size 4 --reserve 1", [
    ("0 huge 1 h", "slots 8-11"),
    ("0 out 1 a", "slot 0"),
    ("0 huge 1 i", "slots 4-7"),
    ("0 huge 1 j", "refused: no whole cluster"),
    ("0 in 1 h", "freed 4"),
    ("0 in 1 i", "freed 4"),
    ("0 huge 2 h", "slots 8-11"),
    ("0 huge 2 i", "slots 4-7"),
  ])
}

test "among reserved clusters, a huge page begins at its worker's stripe" with scenarios {
  expect_answers("--workers 2 --slots 16 --cluster-size 4 --reserve 2", [
    ("1 huge 1 h", "slots 12-15"),
    ("1 huge 1 i", "slots 8-11"),
    ("1 huge 1 j", "slots 4-7"),
    ("0 exit 1", "freed 12"),
    ("0 huge 2 h", "slots 8-11"),
    ("0 huge 2 i", "slots 12-15"),
    ("0 out 2 a", "slot 0"),
    ("0 in 2 a", "freed 1"),
    ("1 huge 2 j", "slots 4-7"),
    ("1 huge 2 k", "slots 0-3"),
  ])
}

test "a worker passes over its own stripe's reserved cluster, and any worker's huge page finds it"
    with scenarios {
  expect_answers("--workers 2 --slots 8 --cluster-size 2 --reserve 1", [
    ("0 huge 1 h", "slots 6-7"),
    ("1 out 2 a", "slot 2"),
    ("1 out 2 b", "slot 3"),
    ("0 exit 1", "freed 2"),
    ("1 out 2 c", "slot 0"),
    ("0 out 3 a", "slot 4"),
    ("0 huge 1 h", "slots 6-7"),
    ("1 huge 1 i", "refused: no whole cluster"),
  ])
}

test "a worker comes to a partly used cluster before a reserved one" with scenarios {
  expect_answers("--workers 1 --slots 12 --cluster-size 4 --reserve 1", [
    ("0 out 1 a", "slot 0"),
    ("0 out 1 b", "slot 1"),
    ("0 out 1 c", "slot 2"),
    ("0 out 1 d", "slot 3"),
    ("0 out 1 e", "slot 4"),
    ("0 out 1 f", "slot 5"),
    ("0 out 1 g", "slot 6"),
    ("0 out 1 h", "slot 7"),
    ("0 in 1 b", "freed 1"),
    ("0 out 1 i", "slot 1"),
    ("0 huge 2 h", "slots 8-11"),
    ("0 out 1 j", "refused: device full"),
  ])
}

test "the short cluster isn't reserved" with scenarios {
  expect_answers("--workers 1 --slots 10 --cluster-size 4 --reserve 1", [
    ("0 out 1 a", "slot 0"),
    ("0 out 1 b", "slot 1"),
    ("0 out 1 c", "slot 2"),
    ("0 out 1 d", "slot 3"),
    ("0 out 1 e", "slot 8"),
    ("0 out 1 f", "slot 9"),
    ("0 huge 2 h", "slots 4-7"),
    ("0 exit 1", "freed 6"),
    ("0 huge 2 i", "slots 0-3"),
  ])
}

test "the device isn't full while a reserved slot is free" with scenarios {
  expect_answers("--workers 1 --slots 4 --cluster-size 2 --reserve 1", [
    ("0 out 1 a", "slot 0"),
    ("0 out 1 b", "slot 1"),
    ("0 out 2 a", "slot 2"),
    ("0 huge 3 h", "refused: no whole cluster"),
    ("0 in 1 a", "freed 1"),
    ("0 out 1 a", "slot 0"),
    ("0 out 2 b", "slot 3"),
    ("0 out 2 c", "refused: device full"),
    ("0 exit 2", "freed 2"),
    ("0 exit 1", "freed 2"),
    ("0 huge 3 h", "slots 2-3"),
  ])
}
