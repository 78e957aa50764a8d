// Helpers for the tests that run the real main on a simulated machine.
import server/scenarios { CommandResult, read_file, run_command }
import ./main

pub const example_station: Str = embed "../example/station.txt"
pub const example_cards: Str = embed "../example/cards.txt"
pub const example_tags: Str = embed "../example/tags.txt"
pub const example_no_fallback: Str = embed "../example/no-fallback.txt"
pub const example_jobs: Str = embed "../example/jobs.txt"
pub const example_plan: Str = embed "../example/plan.txt"

pub const file_names: [Str] = ["cards.txt", "tags.txt", "no-fallback.txt"]

// Besides station.txt and jobs.txt, the disk has a station with a mistake and an earlier run's
// tags.
pub fn with_tool(station: Str = example_station, jobs: Str = example_jobs, scene: fn()) {
  files: [(Str, [u8])] = [
    ("station.txt", station),
    ("jobs.txt", jobs),
    ("bad.txt", "machine Pump\n  supplies 1 to Tea\n"),
    ("old/tags.txt", "old tags"),
  ]
  scenarios.run(main.main, autostart: false, files: files, scene)
}

pub fn read_papers(folder: Str) -> List<Text?> {
  file_names.map(name => read_file("{folder}/{name}"))
}

pub fn banner(title: Str, subtitle: Str) -> Text {
  rule = "=".repeat(78)
  "{rule}\n{title}\n{subtitle}\n{rule}\n"
}

pub fn printed(subtitle: Str, plan: Str) -> CommandResult {
  CommandResult { stdout: "{banner("REPAIR PLAN", subtitle)}{plan}\n" }
}

// Each file gets a final line break, which counts toward the station's edition.
pub fn expect_repair(station: Str, jobs: Str, expected: CommandResult) {
  with_tool("{station}\n", "{jobs}\n", () => {
    expect run_command("station.txt --repair jobs.txt") == expected
  })
}
