// Whole sets of cards, tags and parts with no fallback, printed by the real main.
import server/scenarios { CommandResult, run_command }
import ./harness { banner, with_tool }

// Each page is a title and a body. The station and the bodies get a final line break.
fn expect_papers(station: Str, subtitle: Str, pages: [(Str, Str)], stderr: Str = "") {
  stdout = pages.map(((title, body)) => "{banner(title, subtitle)}{body}\n").join("\u{c}\n")
  with_tool("{station}\n", () => {
    expect run_command("station.txt") == CommandResult { stdout, stderr }
  })
}

test "a shelf comes first, then an ordinary machine, and then the deepest vital reserve"
    with scenarios {
  station = """
    station Cape Harrow
    service Drinking water
      vital
      needs 600 L/day
    service Heat
      vital
      needs 90 kW
    service Laundry
      needs 1
      costs 3
    machine Melt pump
      supplies 900 to Drinking water
      2 x Bearing 6204
    machine Boiler 1
      supplies 120 to Heat
      1 x Bearing 6204
    machine Boiler 2
      supplies 90 to Heat
      1 x Bearing 6204
    machine Washer
      supplies 1 to Laundry
      1 x Bearing 6204
    shelf Main store
      location Corridor
      1 x Bearing 6204
    """
  pages = [
    (
      "REPAIR CARD: Melt pump",
      """
        Without this machine, Drinking water has 0 L/day and needs 600.
        Use the first source that still has the part. Borrow from only one machine,
        and read its tag first: this card assumes that all the others are running.

        Bearing 6204 - fitted: 2
          1. Shelf: Main store (Corridor) has 1 [SHARED by 3 cards]
          2. Borrow: Washer has 1 [SHARED by 3 cards]
             Cost: Laundry falls short (3 points)
          3. Borrow: Boiler 2 has 1
             Cost: uses up a vital reserve, after which Heat has 120 kW and needs 90
          4. Borrow: Boiler 1 has 1
             Cost: uses up a vital reserve, after which Heat has 90 kW and needs 90
        """,
    ),
    (
      "REPAIR CARD: Boiler 1",
      """
        Without this machine, Heat has 90 kW and needs 90.
        Use the first source that still has the part. Borrow from only one machine,
        and read its tag first: this card assumes that all the others are running.

        Bearing 6204 - fitted: 1
          1. Shelf: Main store (Corridor) has 1 [SHARED by 3 cards]
          2. Borrow: Washer has 1 [SHARED by 3 cards]
             Cost: Laundry falls short (3 points)
          Do not take from: Melt pump (needed for Drinking water), Boiler 2 (needed
          for Heat)
        """,
    ),
    (
      "REPAIR CARD: Boiler 2",
      """
        Without this machine, Heat has 120 kW and needs 90.
        Use the first source that still has the part. Borrow from only one machine,
        and read its tag first: this card assumes that all the others are running.

        Bearing 6204 - fitted: 1
          1. Shelf: Main store (Corridor) has 1 [SHARED by 3 cards]
          2. Borrow: Washer has 1 [SHARED by 3 cards]
             Cost: Laundry falls short (3 points)
          Do not take from: Melt pump (needed for Drinking water), Boiler 1 (needed
          for Heat)
        """,
    ),
    (
      "SHARED SHELF STOCK",
      """
        Using one of these for one machine leaves fewer for the others.

        Main store (Corridor)
          Bearing 6204: 1 [SHARED by 3 cards]
            For: Melt pump, Boiler 1, Boiler 2
        """,
    ),
    (
      "DONOR TAG: Boiler 1",
      """
        Heat is VITAL. Stop this machine only if 90 kW is still coming from:
          [ ] Boiler 2: 90 kW
        It may give up these parts, but only for the machines named:

          Bearing 6204: 1
            For: Melt pump

        Part taken: __________________________ For: __________________________
        By: __________________________________ Date: _________________________
        """,
    ),
    (
      "DONOR TAG: Boiler 2",
      """
        Heat is VITAL. Stop this machine only if 90 kW is still coming from:
          [ ] Boiler 1: 120 kW
        It may give up these parts, but only for the machines named:

          Bearing 6204: 1
            For: Melt pump

        Part taken: __________________________ For: __________________________
        By: __________________________________ Date: _________________________
        """,
    ),
    (
      "DONOR TAG: Washer",
      """
        Without this machine, Laundry has 0 and needs 1.
        It may give up these parts, but only for the machines named:

          Bearing 6204: 1 [SHARED by 3 cards]
            For: Melt pump, Boiler 1, Boiler 2

        Part taken: __________________________ For: __________________________
        By: __________________________________ Date: _________________________
        """,
    ),
    ("PARTS WITH NO FALLBACK", "None. Every listed part of every vital machine has a source."),
  ]
  expect_papers(station, "Cape Harrow, edition 0f8fdf4c", pages)
}

test "a card counts nested assemblies, and offers no chained or reversed substitute"
    with scenarios {
  station = """
    service Drinking water
      vital
      needs 600 L/day
    machine Melt pump
      supplies 900 to Drinking water
      1 x Hose 19
      2 x Pump head
      1 x Hose 19 marine
    assembly Pump head
      3 x Manifold
    assembly Manifold
      2 x Hose 19
    shelf Main store
      1 x Hose 19 fuel
      4 x Hose 19 armoured
      1 x Manifold
    substitute Hose 19 fuel
      replaces Hose 19
    substitute Hose 19 armoured
      replaces Hose 19 fuel
    substitute Hose 19 marine
      replaces Hose 19
    """
  pages = [
    (
      "REPAIR CARD: Melt pump",
      """
        Without this machine, Drinking water has 0 L/day and needs 600.
        Use the first source that still has the part. Borrow from only one machine,
        and read its tag first: this card assumes that all the others are running.

        Hose 19 - fitted: 13 (1 in no assembly, 12 in Manifold)
          1. Shelf: Main store has 2 in Manifold
          2. Shelf: Main store has 1
             Substitute: Hose 19 fuel

        Hose 19 marine - fitted: 1
          NO FALLBACK
        """,
    ),
    (
      "PARTS WITH NO FALLBACK",
      """
        No shelf has these parts or a substitute, and no machine can spare one.

        Melt pump
          Hose 19 marine - fitted: 1
        """,
    ),
  ]
  stderr = "station.txt: warning: \"Hose 19 fuel\" has a substitute, but is in no machine\n"
  expect_papers(station, "Edition 12964cab", pages, stderr)
}

test "a vital service that's already short can spare none of its machines" with scenarios {
  station = """
    service Drinking water
      vital
      needs 600 L/day
    service Heat
      vital
      needs 90 kW
    machine Melt pump
      supplies 900 to Drinking water
      1 x Capacitor
    machine Boiler
      supplies 88 to Heat
      1 x Nozzle
    machine Fan heater
      supplies 1 to Heat
      1 x Capacitor
    """
  pages = [
    (
      "REPAIR CARD: Melt pump",
      """
        Without this machine, Drinking water has 0 L/day and needs 600.
        Use the first source that still has the part. Borrow from only one machine,
        and read its tag first: this card assumes that all the others are running.

        Capacitor - fitted: 1
          NO FALLBACK
          Do not take from: Fan heater (needed for Heat)
        """,
    ),
    (
      "REPAIR CARD: Boiler",
      """
        Without this machine, Heat has 1 kW and needs 90.
        Use the first source that still has the part. Borrow from only one machine,
        and read its tag first: this card assumes that all the others are running.

        Nozzle - fitted: 1
          NO FALLBACK
        """,
    ),
    (
      "REPAIR CARD: Fan heater",
      """
        Without this machine, Heat has 88 kW and needs 90.
        Use the first source that still has the part. Borrow from only one machine,
        and read its tag first: this card assumes that all the others are running.

        Capacitor - fitted: 1
          NO FALLBACK
          Do not take from: Melt pump (needed for Drinking water)
        """,
    ),
    (
      "PARTS WITH NO FALLBACK",
      """
        No shelf has these parts or a substitute, and no machine can spare one.

        Melt pump
          Capacitor - fitted: 1
            Do not take from: Fan heater (needed for Heat)

        Boiler
          Nozzle - fitted: 1

        Fan heater
          Capacitor - fitted: 1
            Do not take from: Melt pump (needed for Drinking water)
        """,
    ),
  ]
  stderr =
    "station.txt: warning: Heat is short with every machine running: it has 89 and needs 90\n"
  expect_papers(station, "Edition 4277b8fb", pages, stderr)
}
