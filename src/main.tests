// These tests run the real main on a simulated machine.
import server/scenarios { CommandResult, run_command }

const example_station: Str = embed "../example/station.txt"
const example_cards: Str = embed "../example/cards.txt"
const example_tags: Str = embed "../example/tags.txt"
const example_no_fallback: Str = embed "../example/no-fallback.txt"

fn with_tool(scene: fn()) {
  files: [(Str, [u8])] = [
    ("station.txt", example_station),
    ("bad.txt", "machine Pump\n  supplies 1 to Tea\n"),
  ]
  scenarios.run(main, autostart: false, files: files, scene)
}

test "prints the example's papers" with scenarios {
  with_tool(() => {
    expect run_command("station.txt") == CommandResult {
      stdout: [example_cards, example_tags, example_no_fallback].join("\u{c}\n"),
    }
  })
}

test "a mistake is reported with its line, and nothing is printed" with scenarios {
  with_tool(() => {
    expect run_command("bad.txt")
      == CommandResult { exit_code: 1, stderr: "bad.txt:2: no service is called \"Tea\"\n" }
  })
}

test "a missing file or a wrong option exits with 2" with scenarios {
  with_tool(() => {
    expect run_command("none.txt")
      == CommandResult { exit_code: 2, stderr: "spares: \"none.txt\": no such file or folder\n" }
    expect run_command("station.txt --nope").exit_code == 2
  })
}
