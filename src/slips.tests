// What the real main does about slips in its two files: which get a refusal, and which a warning.
import server/scenarios { CommandResult, run_command, write_file }
import ./harness {
  banner, example_jobs, example_plan, example_station, expect_repair, printed, read_papers,
  with_tool,
}

const generator: Str =
  "service Power\n  vital\n  needs 60 kW\nmachine Generator\n  supplies 80 to Power\n"

const all_have_sources: Str = "None. Every listed part of every vital machine has a source."

const some_lack_sources: Str =
  "No shelf has these parts or a substitute, and no machine can spare one.\n\n"

// Returns what's printed for a station whose one machine is a generator.
fn generator_papers(name: Str, edition: Str, entries: Str, no_fallback: Str) -> Text {
  banner("REPAIR CARD: {name}", "Edition {edition}")
    + "Without this machine, Power has 0 kW and needs 60.\n"
    + "Use the first source that still has the part. Borrow from only one machine,\n"
    + "and read its tag first: this card assumes that all the others are running.\n"
    + "\n{entries}\n\u{c}\n{banner("PARTS WITH NO FALLBACK", "Edition {edition}")}{no_fallback}\n"
}

test "a mistake is reported with its line, and nothing is printed" with scenarios {
  with_tool(() => {
    expect run_command("bad.txt")
      == CommandResult { exit_code: 1, stderr: "bad.txt:2: no service is called \"Tea\"\n" }
  })
}

test "a warning doesn't stop the papers, but having no vital machine does" with scenarios {
  with_tool(() => {
    write_file("typo.txt", example_station + "shelf Hut\n  1 x Injecter\n")
    outcome = run_command("typo.txt")
    expect outcome.exit_code == 0 and outcome.stdout.contains("REPAIR CARD")
    expect outcome.stderr == "typo.txt: warning: \"Injecter\" is on a shelf, but fits no machine\n"

    write_file("empty.txt", "")
    expect run_command("empty.txt")
      == CommandResult { exit_code: 1, stderr: "empty.txt: no machine supplies a vital service\n" }
  })
}

test "a number after a lone # is refused, and no papers are printed or saved" with scenarios {
  with_tool(() => {
    (line, lists) = each(
      (6, "  1 x Oil filter part # LF3000\nshelf Store\n  6 x Oil filter part # LF9009\n"),
      (8, "  4 x Screw #10\nshelf Store\n  location Container # 4\n  6 x Screw #10\n"),
      (
        9,
        "  4 x Screw #8\nshelf Store\n  6 x Screw #10\n"
          + "substitute Screw    # 10 fits too\n  replaces Screw #8\n",
      ),
    )
    write_file("station.txt", generator + lists)
    expect run_command(each("station.txt", "station.txt --out old")) == CommandResult {
      exit_code: 1,
      stderr: "station.txt:{line}: this # could start a number or a comment: join the # to the "
        + "number, as in \"Screw #10\", or start the comment with a word that has no digit\n",
    }

    expect read_papers("old") == [none, "old tags", none]
  })
}

test "a # that's joined to its number, or that plainly starts a comment, is accepted"
    with scenarios {
  with_tool(() => {
    write_file(
      "station.txt",
      """
        # 2027 winter list
        service Power   # for all 3 huts
          vital   # 24 hours a day
          needs 60 kW   # 20 for each hut
        service Laundry
          needs 1
          costs 3   # 2 last year
        machine Generator #1
          supplies 80 to Power #
          1 x Oil filter part #LF3000
          # 4 were fitted in March
          4 x Screw #10   # not # 8
          1 x Drill # F
        shelf Store
          location Container #4
          6 x Oil filter part #LF9009
          6 x Screw #10

        """,
    )
    entries = """
      Drill - fitted: 1
        NO FALLBACK

      Oil filter part #LF3000 - fitted: 1
        NO FALLBACK

      Screw #10 - fitted: 4
        1. Shelf: Store (Container #4) has 6
      """
    lacking = "Generator #1\n  Drill - fitted: 1\n  Oil filter part #LF3000 - fitted: 1"
    expect run_command("station.txt") == CommandResult {
      stdout: generator_papers("Generator #1", "dce275d1", entries, some_lack_sources + lacking),
      stderr: "station.txt: warning: \"Oil filter part #LF9009\" is on a shelf, "
        + "but fits no machine\n",
    }
  })
}

test "two spellings of a part or an assembly get a warning, and the same papers" with scenarios {
  with_tool(() => {
    (lists, spellings, papers) = each(
      (
        "  1 x Resistor 1 mΩ\nshelf Store\n  3 x Resistor 1 MΩ\n",
        `"Resistor 1 mΩ" and "Resistor 1 MΩ"`,
        generator_papers(
          "Generator",
          "4fce7461",
          "Resistor 1 mΩ - fitted: 1\n  1. Shelf: Store has 3",
          all_have_sources,
        ),
      ),
      (
        "  1 x Motor\nassembly Motor\n  2 x Bearing 6204\nshelf Store\n  1 x MOTOR\n",
        `"Motor" and "MOTOR"`,
        generator_papers(
          "Generator",
          "d934124e",
          "Bearing 6204 - fitted: 2 in Motor\n  1. Shelf: Store has 2 in Motor",
          all_have_sources,
        ),
      ),
      (
        "  2 x Belt A42\nshelf Store\n  0 x BELT A42\n",
        `"Belt A42" and "BELT A42"`,
        generator_papers(
          "Generator",
          "96eb94b4",
          "Belt A42 - fitted: 2\n  NO FALLBACK",
          some_lack_sources + "Generator\n  Belt A42 - fitted: 2",
        ),
      ),
    )
    write_file("station.txt", generator + lists)
    outcome = run_command("station.txt")
    expect outcome.exit_code == 0 and outcome.stdout == papers
    expect outcome.stderr == "station.txt: warning: {spellings} count as the same thing\n"
  })
}

test "a forgotten supplies line gets a warning, and the same papers or plan" with scenarios {
  with_tool(() => {
    heading = "machine Generator 2\n  location Powerhouse\n"
    write_file("station.txt", example_station.replace("{heading}  supplies 80 to Power\n", heading))
    write_file("jobs.txt", "repair Generator 1\n  3 x Injector\n")
    stderr =
      "station.txt: warning: Generator 2 supplies no service, so stopping it counts as free\n"
    plan = """
      Out of action: Generator 1

      Repair Generator 1 (Powerhouse)
        Stop: Generator 2
        Injector - wanted: 3
          Borrow: take 3 from Generator 2 (Powerhouse)

      With all these machines stopped:
        Power has 0 kW and needs 60 - VITAL AND SHORT
      """
    expect run_command("station.txt --repair jobs.txt")
      == CommandResult { ..printed("Kestrel Ridge, edition 98dd576a", plan), stderr }

    expect run_command("station.txt --out papers") == CommandResult { stderr }
    papers = read_papers("papers").map(saved => saved else panic("all three are saved"))
    expect papers[0].contains("Generator 2 (Powerhouse) has 4\n     Cost: no service falls short")
    expect run_command("station.txt") == CommandResult { stdout: papers.join("\u{c}\n"), stderr }
  })
}

test "a jobs file with a mistake or with no repair is refused" with scenarios {
  with_tool(() => {
    (text, stderr) = each(
      ("down Washer\ndown Dryer\n", "jobs.txt:2: no machine is called \"Dryer\"\n"),
      ("down Washer\n", "jobs.txt: no repair is listed\n"),
      ("", "jobs.txt: no repair is listed\n"),
    )
    write_file("jobs.txt", text)
    expect run_command("station.txt --repair jobs.txt") == CommandResult { exit_code: 1, stderr }
  })
}

test "a machine that's both down and under repair is refused" with scenarios {
  station = """
    service Drinking water
      vital
      needs 600 L/day
    service Heat
      vital
      needs 90 kW
    service Power
      vital
      needs 60 kW
    machine Melt pump
      supplies 900 to Drinking water
      1 x Seal
    machine Boiler
      supplies 100 to Heat
      1 x Nozzle
    machine Generator 1
      supplies 60 to Power
      4 x Injector
    machine Generator 2
      supplies 60 to Power
      4 x Injector
    shelf Main store
      1 x Seal
      1 x Nozzle
    """
  jobs = "down Boiler\nrepair Melt pump\n  1 x Seal\nrepair BOILER\n  1 x Nozzle"
  stderr = "jobs.txt:4: \"BOILER\" is already listed on line 1\n"
  expect_repair(station, jobs, CommandResult { exit_code: 1, stderr })
}

test "a part that the jobs file spells differently gets a warning, and the same plan"
    with scenarios {
  with_tool(() => {
    write_file("jobs.txt", example_jobs.replace("Injector", "INJECTOR"))
    expect run_command("station.txt --repair jobs.txt") == CommandResult {
      stdout: example_plan,
      stderr: "jobs.txt: warning: \"Injector\" and \"INJECTOR\" count as the same thing\n",
    }
  })
}

test "the jobs file's new spelling is quoted after all of the station file's" with scenarios {
  station = """
    service Drinking water
      vital
      needs 600 L/day
    machine Melt pump
      supplies 900 to Drinking water
      2 x Belt A42
    shelf Main store
      2 x BELT A42
    """
  jobs = "repair Melt pump\n  1 x belt a42\n  1 x BELT A42"
  plan = """
    Out of action: Melt pump

    Repair Melt pump
      Belt A42 - wanted: 2
        Shelf: take 2 from Main store

    With all these machines stopped:
      Drinking water has 0 L/day and needs 600 - VITAL AND SHORT
    """
  stderr = "station.txt: warning: \"Belt A42\" and \"BELT A42\" count as the same thing\n"
    + "jobs.txt: warning: \"Belt A42\", \"BELT A42\" and \"belt a42\" count as the same thing\n"
  expect_repair(station, jobs, CommandResult { ..printed("Edition 692dc26d", plan), stderr })
}
