// Where a trace's lines end, and what a replay does with a bad line or a trace that it can't read.
import server/scenarios { CommandResult, run_command, write_file }
import ../main { expect_printed, with_tool }

// Bad traces

test "a bad line is named, with no report, and the exit code is 2" with scenarios {
  (line, message) = each(
    ("0 exit 1 a", "expected WORKER out|huge|in PROCESS PAGE, or WORKER exit PROCESS"),
    ("2 out 1 b", "the worker has to be a number from 0 to 1"),
    ("0 in 4294967296 a", "the process has to be a number from 0 to 4294967295"),
  )

  with_tool(() => {
    input = "0 out 1 a\n{line}\n"
    expect run_command("--replay - --workers 2 --slots 8 --cluster-size 4", input: input)
      == CommandResult { exit_code: 2, stderr: "swapsim: line 2: {message}\n" }
  })
}

test "the answers before a bad line are still printed" with scenarios {
  with_tool(() => {
    input = "0 out 1 a\n# There are only workers 0 and 1.\n2 out 1 b\n0 out 1 c\n"
    result =
      run_command("--replay - --workers 2 --slots 8 --cluster-size 4 --answers", input: input)
    expect result.exit_code == 2 and result.stdout == "1: slot 0\n"
    expect result.stderr.contains("line 3")
  })
}

test "the largest process number is accepted, and the next makes a bad line" with scenarios {
  with_tool(() => {
    input = "0 out 4294967295 a\n0 in 4294967296 a\n0 exit 4294967295\n"
    result =
      run_command("--replay - --workers 1 --slots 8 --cluster-size 4 --answers", input: input)
    expect result.exit_code == 2 and result.stdout == "1: slot 0\n"
    expect result.stderr.contains("line 2")
  })
}

test "a trace that can't be read exits with 2" with scenarios {
  with_tool(() => {
    write_file("folder/day.trace", "")
    name = each("missing.trace", "folder")
    result = run_command("--replay {name} --slots 8")
    expect result.exit_code == 2 and result.stdout == "" and result.stderr.contains(name)
  })
}

// The ends of lines

test "lines may end with CR LF, after a byte-order mark" with scenarios {
  expect_printed(
    "--slots 8",
    "\u{feff}0 out 1 a\r\n\r\n0 in 1 a\n0 exit 1\r\n",
    "1: slot 0\n3: freed 1\n4: freed 0\n",
  )
}

test "a CR that's the trace's last byte ends its line" with scenarios {
  options = "--workers 1 --slots 8 --cluster-size 4"
  expect_printed(options, "0 out 1 a\r\n0 in 1 a\r", "1: slot 0\n2: freed 1\n")
}

test "any other CR makes a bad line, even of a comment" with scenarios {
  (input, option, answers, line) = each(
    ("# Monday\r0 out 1 a\r0 in 1 a\r", "", "", 1),
    ("0 out 1 a\r\n0 out 1 b\r\r\n0 in 1 b\r\n", "--answers", "1: slot 0\n", 2),
    ("\n\r \n", "", "", 2),
    ("\r\r", "", "", 1),
  )

  with_tool(() => {
    result = run_command("--replay - --workers 1 --slots 8 --cluster-size 4 {option}", input: input)
    expect result.exit_code == 2 and result.stdout == answers
    expect result.stderr.contains("line {line}:")
  })
}

table Piece | bytes: Str {
  page_out  | "0 out 1 a"
  page_in   | "0 in 1 a"
  comment   | "#"
  blank     | " "
  cr        | "\r"
  lf        | "\n"
  cr_lf     | "\r\n"
}

test "a CR either ends a line and changes nothing, or stops the replay there" (pieces: List<Piece>)
    with scenarios {
  input = pieces.map(piece => piece.bytes).join("")

  // This is the trace without its CRs, up to the first line that has a stray one.
  var plain = "", bad_line: Int? = none
  for at, byte in input.bytes {
    if byte != '\r' {
      plain.push_char(Char(byte))
    } else if at + 1 < input.size and input[at + 1] != '\n' {
      bad_line = plain.count("\n") + 1
      plain.truncate((plain.find_last('\n') else -1) + 1)
      break
    }
  }

  with_tool(() => {
    result = run_command("--replay - --slots 8 --answers", input: input)
    expected = run_command("--replay - --slots 8 --answers", input: plain)
    if bad_line is some(number) and expected.exit_code == 0 {
      expect result.exit_code == 2 and result.stdout == expected.stdout
      expect result.stderr.contains("line {number}:")
    } else {
      expect result == expected
    }
  })
}
