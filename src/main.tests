// The command line, through the real main.
import server/scenarios { CommandResult, run_command, write_file }
import ./harness {
  example_cards, example_no_fallback, example_plan, example_tags, read_papers, with_tool,
}

test "prints the example's papers" with scenarios {
  with_tool(() => {
    expect run_command("station.txt") == CommandResult {
      stdout: [example_cards, example_tags, example_no_fallback].join("\u{c}\n"),
    }
  })
}

test "--repair prints the example's plan instead of the papers" with scenarios {
  with_tool(() => {
    expect run_command("station.txt --repair jobs.txt") == CommandResult { stdout: example_plan }
  })
}

test "a missing file or a wrong option exits with 2" with scenarios {
  with_tool(() => {
    expect run_command("none.txt")
      == CommandResult { exit_code: 2, stderr: "spares: \"none.txt\": no such file or folder\n" }
    expect run_command("station.txt --nope").exit_code == 2
  })
}

test "--repair with --out, or with a missing file, exits with 2" with scenarios {
  with_tool(() => {
    outcome = run_command("station.txt --repair jobs.txt --out old")
    expect outcome.exit_code == 2 and outcome.stdout == ""
    expect outcome.stderr.contains("can't be used with --out")
    expect read_papers("old") == [none, "old tags", none]
    expect run_command("station.txt --repair none.txt")
      == CommandResult { exit_code: 2, stderr: "spares: \"none.txt\": no such file or folder\n" }
  })
}

// Planned alone, the second file would stop the generator that the first one needs running.
test "a second --repair is refused, and no plan is printed" with scenarios {
  with_tool(() => {
    write_file("a.txt", "repair Generator 2\n  2 x Belt A42\n")
    write_file("b.txt", "repair Melt pump\n  1 x Shaft seal\ndown Washer\n  1 x Shaft seal\n")
    second = each("--repair b.txt", "--repair=b.txt", "--repair a.txt")
    expect run_command(
      each("station.txt --repair a.txt {second}", "--repair=a.txt station.txt {second}")
    ) == CommandResult { exit_code: 2, stderr: "spares: --repair was given twice (see --help)\n" }
  })
}

test "a second --out is refused, and nothing is saved" with scenarios {
  with_tool(() => {
    second = each("--out b", "--out=b", "--out a")
    expect run_command(each("station.txt --out a {second}", "--out=a station.txt {second}"))
      == CommandResult { exit_code: 2, stderr: "spares: --out was given twice (see --help)\n" }
    expect read_papers("a") == [none, none, none] and read_papers("b") == [none, none, none]
  })
}

test "a file or folder with no option before it is refused, unless it's the station"
    with scenarios {
  with_tool(() => {
    before = each("", "--", "--out old", "--repair jobs.txt")
    expect run_command("station.txt {before} {each("station.txt", "jobs.txt", "old")}")
      == CommandResult {
        exit_code: 2,
        stderr: "spares: too many arguments for STATION: expected 1 (see --help)\n",
      }

    expect read_papers("old") == [none, "old tags", none]
  })
}
