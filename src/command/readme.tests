// README.md's first run has to print what README.md shows.
import server/scenarios { CommandResult, run_command, write_file }
import ../main { with_tool }

const readme: Str = embed "../../README.md"

// Returns the indented lines that come next after `start`, without their indent.
fn block_after(start: Str) -> Text {
  rest = readme.cut_text(start).1?.lines() else panic("README.md has this text")
  end = rest.find_where(line => not line.is_empty() and not line.starts_with("    ")) else rest.size
  rest[..end].map(line => line.trim_prefix("    ")).join("\n").trim() + "\n"
}

test "README.md's first run prints the answers and the report that it shows" with scenarios {
  trace = block_after("<<END").replace("END\n", "")
  arguments = block_after("each event:").trim().trim_prefix("tmp/main ").trim_suffix(" --answers")
  with_tool(() => {
    write_file("tmp/day.trace", trace)
    expect run_command("{arguments} --answers")
      == CommandResult { stdout: block_after("It prints:") }
    expect run_command(arguments) == CommandResult { stdout: block_after("prints the\nreport:") }
  })
}
