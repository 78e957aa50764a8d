// Saving the papers with --out, through the real main.
import tasks
import server/scenarios { CommandResult, read_file, run_command, write_file }
import ./harness {
  example_cards, example_no_fallback, example_station, example_tags, file_names, read_papers,
  with_tool,
}

const example_papers: List<Text?> = [example_cards, example_tags, example_no_fallback]

// Each of these leaves a path in the same folder.
table Padding | text: Str {
  slash       | "/"
  dot         | "/."
}

type Paddings = List<Padding> where it.size <= 4

// Writes next.txt, which is the example after a delivery, and returns the papers for it.
fn restock() -> List<Text?> {
  write_file("next.txt", example_station + "shelf Hut\n  1 x Injector\n")
  expect run_command("next.txt --out next") == CommandResult {}
  read_papers("next")
}

test "--out saves the three documents and prints nothing" with scenarios {
  with_tool(() => {
    folder = each("new/papers", "old")
    expect run_command("station.txt --out {folder}") == CommandResult {}
    expect read_file("{folder}/cards.txt") == example_cards
    expect read_file("{folder}/tags.txt") == example_tags
    expect read_file("{folder}/no-fallback.txt") == example_no_fallback
  })
}

test "--out papers/. saves in papers" with scenarios {
  with_tool(() => {
    expect run_command("station.txt --out papers/.") == CommandResult {}
    expect read_papers("papers") == example_papers
  })
}

test "every way to write a folder saves there, and never over the station file" (
  has_leading_dot: Bool,
  inner: Paddings,
  last: Paddings,
) with scenarios {
  with_tool(() => {
    folder = "{if has_leading_dot { "./" } else { "" }}new{inner.map(each => each.text).join("")}"
      + "/papers{last.map(each => each.text).join("")}"
    expect run_command("station.txt --out {folder}") == CommandResult {}
    expect read_papers("new/papers") == example_papers

    write_file("new/papers/tags.txt", example_station)
    expect run_command("new/papers/tags.txt --out {folder}") == CommandResult {
      exit_code: 2,
      stderr: "spares: saving in that folder would overwrite the station file\n",
    }

    expect read_papers("new/papers") == [example_cards, example_station, example_no_fallback]
  })
}

test "the station file is never overwritten" with scenarios {
  with_tool(() => {
    name = each(file_names)
    write_file("old/{name}", example_station)
    before = read_papers("old")
    expect run_command("old/{name} --out old") == CommandResult {
      exit_code: 2,
      stderr: "spares: saving in that folder would overwrite the station file\n",
    }

    expect read_file("old/{name}") == example_station and read_papers("old") == before
  })
}

test "old tags are cleared when there are no donors, but kept when the file has a mistake"
    with scenarios {
  with_tool(() => {
    expect run_command("bad.txt --out old").exit_code == 1
    expect read_file("old/tags.txt") == "old tags"

    write_file(
      "lone.txt",
      "service Heat\n vital\n needs 1\nmachine Stove\n supplies 1 to Heat\n 1 x Wick",
    )
    expect run_command("lone.txt --out old") == CommandResult {}
    expect read_file("old/tags.txt") == ""
  })
}

test "a folder that can't be made exits with 3" with scenarios {
  with_tool(() => {
    outcome = run_command("station.txt --out bad.txt")
    expect outcome.exit_code == 3 and outcome.stderr.starts_with("spares: not every file was saved")
  })
}

test "a disk that has no locks can still be saved to" with scenarios {
  with_tool(() => {
    scenarios.main_host().edit_disk(disk => { disk.has_flock = false })
    expect run_command("station.txt --out papers") == CommandResult {}
    expect read_papers("papers") == example_papers
  })
}

test "two runs that save in one folder at once leave one edition" with scenarios {
  with_tool(() => {
    restocked = restock()
    simulate(only: [], () => {
      outcomes = tasks.map(["station.txt", "next.txt"], file => run_command("{file} --out papers"))
      expect outcomes.all(outcome => outcome == CommandResult {})
    })

    expect read_papers("papers") == restocked or read_papers("papers") == example_papers
  })
}

test "whatever fails, each saved file is whole, and all are new if the run succeeded"
    with scenarios {
  with_tool(() => {
    restocked = restock()
    expect run_command("station.txt --out papers") == CommandResult {}

    var exit_code = -1
    simulate(() => { exit_code = run_command("next.txt --out papers").exit_code })
    scenarios.power_loss()
    for at, saved in read_papers("papers") {
      expect saved == restocked[at] or (exit_code != 0 and saved == example_papers[at])
    }

    expect run_command("next.txt --out papers") == CommandResult {}
    expect read_papers("papers") == restocked
  })
}
