// These tests run the real main on a simulated machine.
import tasks
import server/scenarios { CommandResult, read_file, run_command, write_file }

const example_station: Str = embed "../example/station.txt"
const example_cards: Str = embed "../example/cards.txt"
const example_tags: Str = embed "../example/tags.txt"
const example_no_fallback: Str = embed "../example/no-fallback.txt"

fn with_tool(scene: fn()) {
  files: [(Str, [u8])] = [
    ("station.txt", example_station),
    ("bad.txt", "machine Pump\n  supplies 1 to Tea\n"),
    ("old/tags.txt", "old tags"),
  ]
  scenarios.run(main, autostart: false, files: files, scene)
}

test "prints the example's papers" with scenarios {
  with_tool(() => {
    expect run_command("station.txt") == CommandResult {
      stdout: [example_cards, example_tags, example_no_fallback].join("\u{c}\n"),
    }
  })
}

test "a mistake is reported with its line, and nothing is printed" with scenarios {
  with_tool(() => {
    expect run_command("bad.txt")
      == CommandResult { exit_code: 1, stderr: "bad.txt:2: no service is called \"Tea\"\n" }
  })
}

test "a missing file or a wrong option exits with 2" with scenarios {
  with_tool(() => {
    expect run_command("none.txt")
      == CommandResult { exit_code: 2, stderr: "spares: \"none.txt\": no such file or folder\n" }
    expect run_command("station.txt --nope").exit_code == 2
  })
}

test "--out saves the three documents and prints nothing" with scenarios {
  with_tool(() => {
    folder = each("new/papers", "old")
    expect run_command("station.txt --out {folder}") == CommandResult {}
    expect read_file("{folder}/cards.txt") == example_cards
    expect read_file("{folder}/tags.txt") == example_tags
    expect read_file("{folder}/no-fallback.txt") == example_no_fallback
  })
}

test "old tags are cleared when there are no donors, but kept when the file has a mistake"
    with scenarios {
  with_tool(() => {
    expect run_command("bad.txt --out old").exit_code == 1
    expect read_file("old/tags.txt") == "old tags"

    write_file(
      "lone.txt",
      "service Heat\n vital\n needs 1\nmachine Stove\n supplies 1 to Heat\n 1 x Wick",
    )
    expect run_command("lone.txt --out old") == CommandResult {}
    expect read_file("old/tags.txt") == ""
  })
}

const file_names: [Str] = ["cards.txt", "tags.txt", "no-fallback.txt"]

test "the station file is never overwritten" with scenarios {
  with_tool(() => {
    name = each(file_names)
    write_file("old/{name}", example_station)
    before = read_papers("old")
    expect run_command("old/{name} --out old") == CommandResult {
      exit_code: 2,
      stderr: "spares: saving in that folder would overwrite the station file\n",
    }

    expect read_file("old/{name}") == example_station and read_papers("old") == before
  })
}

fn read_papers(folder: Str) -> List<Text?> { file_names.map(name => read_file("{folder}/{name}")) }

// Writes next.txt, which is the example after a delivery, and returns the papers for it.
fn restock() -> List<Text?> {
  write_file("next.txt", example_station + "shelf Hut\n  1 x Injector\n")
  expect run_command("next.txt --out next") == CommandResult {}
  read_papers("next")
}

const example_papers: List<Text?> = [example_cards, example_tags, example_no_fallback]

test "whatever fails, each saved file is whole, and all are new if the run succeeded"
    with scenarios {
  with_tool(() => {
    restocked = restock()
    expect run_command("station.txt --out papers") == CommandResult {}

    var exit_code = -1
    simulate(() => { exit_code = run_command("next.txt --out papers").exit_code })
    scenarios.power_loss()
    for at, saved in read_papers("papers") {
      expect saved == restocked[at] or (exit_code != 0 and saved == example_papers[at])
    }

    expect run_command("next.txt --out papers") == CommandResult {}
    expect read_papers("papers") == restocked
  })
}

test "two runs that save in one folder at once leave one edition" with scenarios {
  with_tool(() => {
    restocked = restock()
    simulate(only: [], () => {
      outcomes = tasks.map(["station.txt", "next.txt"], file => run_command("{file} --out papers"))
      expect outcomes.all(outcome => outcome == CommandResult {})
    })

    expect read_papers("papers") == restocked or read_papers("papers") == example_papers
  })
}

test "a disk that has no locks can still be saved to" with scenarios {
  with_tool(() => {
    scenarios.main_host().edit_disk(disk => { disk.has_flock = false })
    expect run_command("station.txt --out papers") == CommandResult {}
    expect read_papers("papers") == example_papers
  })
}

test "a folder that can't be made exits with 3" with scenarios {
  with_tool(() => {
    outcome = run_command("station.txt --out bad.txt")
    expect outcome.exit_code == 3 and outcome.stderr.starts_with("spares: not every file was saved")
  })
}

test "a warning doesn't stop the papers, but having no vital machine does" with scenarios {
  with_tool(() => {
    write_file("typo.txt", example_station + "shelf Hut\n  1 x Injecter\n")
    outcome = run_command("typo.txt")
    expect outcome.exit_code == 0 and outcome.stdout.contains("REPAIR CARD")
    expect outcome.stderr == "typo.txt: warning: \"Injecter\" is on a shelf, but fits no machine\n"

    write_file("empty.txt", "")
    expect run_command("empty.txt")
      == CommandResult { exit_code: 1, stderr: "empty.txt: no machine supplies a vital service\n" }
  })
}
