// These tests run the real main on a simulated machine.
import tasks
import server/scenarios { CommandResult, read_file, run_command, write_file }
import ./harness {
  banner, example_cards, example_jobs, example_no_fallback, example_plan, example_station,
  example_tags, file_names, printed, read_papers, with_tool,
}

test "prints the example's papers" with scenarios {
  with_tool(() => {
    expect run_command("station.txt") == CommandResult {
      stdout: [example_cards, example_tags, example_no_fallback].join("\u{c}\n"),
    }
  })
}

test "a mistake is reported with its line, and nothing is printed" with scenarios {
  with_tool(() => {
    expect run_command("bad.txt")
      == CommandResult { exit_code: 1, stderr: "bad.txt:2: no service is called \"Tea\"\n" }
  })
}

test "a missing file or a wrong option exits with 2" with scenarios {
  with_tool(() => {
    expect run_command("none.txt")
      == CommandResult { exit_code: 2, stderr: "spares: \"none.txt\": no such file or folder\n" }
    expect run_command("station.txt --nope").exit_code == 2
  })
}

test "--out saves the three documents and prints nothing" with scenarios {
  with_tool(() => {
    folder = each("new/papers", "old")
    expect run_command("station.txt --out {folder}") == CommandResult {}
    expect read_file("{folder}/cards.txt") == example_cards
    expect read_file("{folder}/tags.txt") == example_tags
    expect read_file("{folder}/no-fallback.txt") == example_no_fallback
  })
}

test "--out papers/. saves in papers" with scenarios {
  with_tool(() => {
    expect run_command("station.txt --out papers/.") == CommandResult {}
    expect read_papers("papers") == example_papers
  })
}

test "old tags are cleared when there are no donors, but kept when the file has a mistake"
    with scenarios {
  with_tool(() => {
    expect run_command("bad.txt --out old").exit_code == 1
    expect read_file("old/tags.txt") == "old tags"

    write_file(
      "lone.txt",
      "service Heat\n vital\n needs 1\nmachine Stove\n supplies 1 to Heat\n 1 x Wick",
    )
    expect run_command("lone.txt --out old") == CommandResult {}
    expect read_file("old/tags.txt") == ""
  })
}

test "the station file is never overwritten" with scenarios {
  with_tool(() => {
    name = each(file_names)
    write_file("old/{name}", example_station)
    before = read_papers("old")
    expect run_command("old/{name} --out old") == CommandResult {
      exit_code: 2,
      stderr: "spares: saving in that folder would overwrite the station file\n",
    }

    expect read_file("old/{name}") == example_station and read_papers("old") == before
  })
}

// Each of these leaves a path in the same folder.
table Padding | text: Str {
  slash       | "/"
  dot         | "/."
}

type Paddings = List<Padding> where it.size <= 4

test "every way to write a folder saves there, and never over the station file" (
  has_leading_dot: Bool,
  inner: Paddings,
  last: Paddings,
) with scenarios {
  with_tool(() => {
    folder = "{if has_leading_dot { "./" } else { "" }}new{inner.map(each => each.text).join("")}"
      + "/papers{last.map(each => each.text).join("")}"
    expect run_command("station.txt --out {folder}") == CommandResult {}
    expect read_papers("new/papers") == example_papers

    write_file("new/papers/tags.txt", example_station)
    expect run_command("new/papers/tags.txt --out {folder}") == CommandResult {
      exit_code: 2,
      stderr: "spares: saving in that folder would overwrite the station file\n",
    }

    expect read_papers("new/papers") == [example_cards, example_station, example_no_fallback]
  })
}

// Writes next.txt, which is the example after a delivery, and returns the papers for it.
fn restock() -> List<Text?> {
  write_file("next.txt", example_station + "shelf Hut\n  1 x Injector\n")
  expect run_command("next.txt --out next") == CommandResult {}
  read_papers("next")
}

const example_papers: List<Text?> = [example_cards, example_tags, example_no_fallback]

test "whatever fails, each saved file is whole, and all are new if the run succeeded"
    with scenarios {
  with_tool(() => {
    restocked = restock()
    expect run_command("station.txt --out papers") == CommandResult {}

    var exit_code = -1
    simulate(() => { exit_code = run_command("next.txt --out papers").exit_code })
    scenarios.power_loss()
    for at, saved in read_papers("papers") {
      expect saved == restocked[at] or (exit_code != 0 and saved == example_papers[at])
    }

    expect run_command("next.txt --out papers") == CommandResult {}
    expect read_papers("papers") == restocked
  })
}

test "two runs that save in one folder at once leave one edition" with scenarios {
  with_tool(() => {
    restocked = restock()
    simulate(only: [], () => {
      outcomes = tasks.map(["station.txt", "next.txt"], file => run_command("{file} --out papers"))
      expect outcomes.all(outcome => outcome == CommandResult {})
    })

    expect read_papers("papers") == restocked or read_papers("papers") == example_papers
  })
}

test "a disk that has no locks can still be saved to" with scenarios {
  with_tool(() => {
    scenarios.main_host().edit_disk(disk => { disk.has_flock = false })
    expect run_command("station.txt --out papers") == CommandResult {}
    expect read_papers("papers") == example_papers
  })
}

test "a folder that can't be made exits with 3" with scenarios {
  with_tool(() => {
    outcome = run_command("station.txt --out bad.txt")
    expect outcome.exit_code == 3 and outcome.stderr.starts_with("spares: not every file was saved")
  })
}

test "a warning doesn't stop the papers, but having no vital machine does" with scenarios {
  with_tool(() => {
    write_file("typo.txt", example_station + "shelf Hut\n  1 x Injecter\n")
    outcome = run_command("typo.txt")
    expect outcome.exit_code == 0 and outcome.stdout.contains("REPAIR CARD")
    expect outcome.stderr == "typo.txt: warning: \"Injecter\" is on a shelf, but fits no machine\n"

    write_file("empty.txt", "")
    expect run_command("empty.txt")
      == CommandResult { exit_code: 1, stderr: "empty.txt: no machine supplies a vital service\n" }
  })
}

const generator: Str =
  "service Power\n  vital\n  needs 60 kW\nmachine Generator\n  supplies 80 to Power\n"

test "a number after a lone # is refused, and no papers are printed or saved" with scenarios {
  with_tool(() => {
    (line, lists) = each(
      (6, "  1 x Oil filter part # LF3000\nshelf Store\n  6 x Oil filter part # LF9009\n"),
      (8, "  4 x Screw #10\nshelf Store\n  location Container # 4\n  6 x Screw #10\n"),
      (
        9,
        "  4 x Screw #8\nshelf Store\n  6 x Screw #10\n"
          + "substitute Screw    # 10 fits too\n  replaces Screw #8\n",
      ),
    )
    write_file("station.txt", generator + lists)
    expect run_command(each("station.txt", "station.txt --out old")) == CommandResult {
      exit_code: 1,
      stderr: "station.txt:{line}: this # could start a number or a comment: join the # to the "
        + "number, as in \"Screw #10\", or start the comment with a word that has no digit\n",
    }

    expect read_papers("old") == [none, "old tags", none]
  })
}

// Returns what's printed for a station whose one machine is a generator.
fn generator_papers(name: Str, edition: Str, entries: Str, no_fallback: Str) -> Text {
  banner("REPAIR CARD: {name}", "Edition {edition}")
    + "Without this machine, Power has 0 kW and needs 60.\n"
    + "Use the first source that still has the part. Borrow from only one machine,\n"
    + "and read its tag first: this card assumes that all the others are running.\n"
    + "\n{entries}\n\u{c}\n{banner("PARTS WITH NO FALLBACK", "Edition {edition}")}{no_fallback}\n"
}

const some_lack_sources: Str =
  "No shelf has these parts or a substitute, and no machine can spare one.\n\n"

test "a # that's joined to its number, or that plainly starts a comment, is accepted"
    with scenarios {
  with_tool(() => {
    write_file(
      "station.txt",
      """
        # 2027 winter list
        service Power   # for all 3 huts
          vital   # 24 hours a day
          needs 60 kW   # 20 for each hut
        service Laundry
          needs 1
          costs 3   # 2 last year
        machine Generator #1
          supplies 80 to Power #
          1 x Oil filter part #LF3000
          # 4 were fitted in March
          4 x Screw #10   # not # 8
          1 x Drill # F
        shelf Store
          location Container #4
          6 x Oil filter part #LF9009
          6 x Screw #10

        """,
    )
    entries = """
      Drill - fitted: 1
        NO FALLBACK

      Oil filter part #LF3000 - fitted: 1
        NO FALLBACK

      Screw #10 - fitted: 4
        1. Shelf: Store (Container #4) has 6
      """
    lacking = "Generator #1\n  Drill - fitted: 1\n  Oil filter part #LF3000 - fitted: 1"
    expect run_command("station.txt") == CommandResult {
      stdout: generator_papers("Generator #1", "dce275d1", entries, some_lack_sources + lacking),
      stderr: "station.txt: warning: \"Oil filter part #LF9009\" is on a shelf, "
        + "but fits no machine\n",
    }
  })
}

const all_have_sources: Str = "None. Every listed part of every vital machine has a source."

test "two spellings of a part or an assembly get a warning, and the same papers" with scenarios {
  with_tool(() => {
    (lists, spellings, papers) = each(
      (
        "  1 x Resistor 1 mΩ\nshelf Store\n  3 x Resistor 1 MΩ\n",
        `"Resistor 1 mΩ" and "Resistor 1 MΩ"`,
        generator_papers(
          "Generator",
          "4fce7461",
          "Resistor 1 mΩ - fitted: 1\n  1. Shelf: Store has 3",
          all_have_sources,
        ),
      ),
      (
        "  1 x Motor\nassembly Motor\n  2 x Bearing 6204\nshelf Store\n  1 x MOTOR\n",
        `"Motor" and "MOTOR"`,
        generator_papers(
          "Generator",
          "d934124e",
          "Bearing 6204 - fitted: 2 in Motor\n  1. Shelf: Store has 2 in Motor",
          all_have_sources,
        ),
      ),
      (
        "  2 x Belt A42\nshelf Store\n  0 x BELT A42\n",
        `"Belt A42" and "BELT A42"`,
        generator_papers(
          "Generator",
          "96eb94b4",
          "Belt A42 - fitted: 2\n  NO FALLBACK",
          some_lack_sources + "Generator\n  Belt A42 - fitted: 2",
        ),
      ),
    )
    write_file("station.txt", generator + lists)
    outcome = run_command("station.txt")
    expect outcome.exit_code == 0 and outcome.stdout == papers
    expect outcome.stderr == "station.txt: warning: {spellings} count as the same thing\n"
  })
}

test "--repair prints the example's plan instead of the papers" with scenarios {
  with_tool(() => {
    expect run_command("station.txt --repair jobs.txt") == CommandResult { stdout: example_plan }
  })
}

test "--repair with --out, or with a missing file, exits with 2" with scenarios {
  with_tool(() => {
    outcome = run_command("station.txt --repair jobs.txt --out old")
    expect outcome.exit_code == 2 and outcome.stdout == ""
    expect outcome.stderr.contains("can't be used with --out")
    expect read_papers("old") == [none, "old tags", none]
    expect run_command("station.txt --repair none.txt")
      == CommandResult { exit_code: 2, stderr: "spares: \"none.txt\": no such file or folder\n" }
  })
}

test "a jobs file with a mistake or with no repair is refused" with scenarios {
  with_tool(() => {
    (text, stderr) = each(
      ("down Washer\ndown Dryer\n", "jobs.txt:2: no machine is called \"Dryer\"\n"),
      ("down Washer\n", "jobs.txt: no repair is listed\n"),
      ("", "jobs.txt: no repair is listed\n"),
    )
    write_file("jobs.txt", text)
    expect run_command("station.txt --repair jobs.txt") == CommandResult { exit_code: 1, stderr }
  })
}

test "a part that the jobs file spells differently gets a warning, and the same plan"
    with scenarios {
  with_tool(() => {
    write_file("jobs.txt", example_jobs.replace("Injector", "INJECTOR"))
    expect run_command("station.txt --repair jobs.txt") == CommandResult {
      stdout: example_plan,
      stderr: "jobs.txt: warning: \"Injector\" and \"INJECTOR\" count as the same thing\n",
    }
  })
}

// Planned alone, the second file would stop the generator that the first one needs running.
test "a second --repair is refused, and no plan is printed" with scenarios {
  with_tool(() => {
    write_file("a.txt", "repair Generator 2\n  2 x Belt A42\n")
    write_file("b.txt", "repair Melt pump\n  1 x Shaft seal\ndown Washer\n  1 x Shaft seal\n")
    second = each("--repair b.txt", "--repair=b.txt", "--repair a.txt")
    expect run_command(
      each("station.txt --repair a.txt {second}", "--repair=a.txt station.txt {second}")
    ) == CommandResult { exit_code: 2, stderr: "spares: --repair was given twice (see --help)\n" }
  })
}

test "a second --out is refused, and nothing is saved" with scenarios {
  with_tool(() => {
    second = each("--out b", "--out=b", "--out a")
    expect run_command(each("station.txt --out a {second}", "--out=a station.txt {second}"))
      == CommandResult { exit_code: 2, stderr: "spares: --out was given twice (see --help)\n" }
    expect read_papers("a") == [none, none, none] and read_papers("b") == [none, none, none]
  })
}

test "a file or folder with no option before it is refused, unless it's the station"
    with scenarios {
  with_tool(() => {
    before = each("", "--", "--out old", "--repair jobs.txt")
    expect run_command("station.txt {before} {each("station.txt", "jobs.txt", "old")}")
      == CommandResult {
        exit_code: 2,
        stderr: "spares: too many arguments for STATION: expected 1 (see --help)\n",
      }

    expect read_papers("old") == [none, "old tags", none]
  })
}

test "a forgotten supplies line gets a warning, and the same papers or plan" with scenarios {
  with_tool(() => {
    heading = "machine Generator 2\n  location Powerhouse\n"
    write_file("station.txt", example_station.replace("{heading}  supplies 80 to Power\n", heading))
    write_file("jobs.txt", "repair Generator 1\n  3 x Injector\n")
    stderr =
      "station.txt: warning: Generator 2 supplies no service, so stopping it counts as free\n"
    plan = """
      Out of action: Generator 1

      Repair Generator 1 (Powerhouse)
        Stop: Generator 2
        Injector - wanted: 3
          Borrow: take 3 from Generator 2 (Powerhouse)

      With all these machines stopped:
        Power has 0 kW and needs 60 - VITAL AND SHORT
      """
    expect run_command("station.txt --repair jobs.txt")
      == CommandResult { ..printed("Kestrel Ridge, edition 98dd576a", plan), stderr }

    expect run_command("station.txt --out papers") == CommandResult { stderr }
    papers = read_papers("papers").map(saved => saved else panic("all three are saved"))
    expect papers[0].contains("Generator 2 (Powerhouse) has 4\n     Cost: no service falls short")
    expect run_command("station.txt") == CommandResult { stdout: papers.join("\u{c}\n"), stderr }
  })
}
