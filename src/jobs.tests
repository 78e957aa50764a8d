import ./outline { Mistake }
import ./reading

const station_file = """
  service Water
    vital
    needs 1
  machine Melt pump
    supplies 1 to Water
    2 x Motor
    1 x Belt A42
    2 x Seal
  machine Washer
    1 x Motor
  shelf Store
    0 x BELT A42
    1 x Fuse
  assembly Motor
    1 x Shaft
    1 x Capacitor
  assembly Shaft
    2 x Bearing
  assembly Seal kit
    2 x Seal
  """

fn jobs_in(text: Str) -> List<Text> {
  station = reading.parse(station_file)
  parse(text, station).jobs.map((machine, job) => {
    parts = job.parts.keys().sorted().map(part => ", {job.parts[part]} {part}")
    donor = job.named_donor.map(id => ", from {station.holders[id].name}") else ""
    "{job.kind.name} {station.holders[machine].name}{parts.join("")}{donor}"
  })
}

fn refusal(text: Str) -> Text {
  _ = jobs_in(text) catch Mistake { line, message } { return "{line}: {message}" }
  "accepted"
}

test "jobs keep the file's order, an assembly means all its parts, and repeats add up" {
  expect jobs_in("down Washer\nrepair melt  PUMP # flooded\n 1 x motor\n 1 x Bearing\n 1 x bearing")
    == ["down Washer", "repair Melt pump, 4 Bearing, 1 Capacitor"]
  expect jobs_in("down Melt pump\n 1 x Seal kit") == ["down Melt pump, 2 Seal"]
}

test "mistakes in headings are refused" {
  expect refusal("machine Washer") == "1: a line at the margin has to start with repair or down"
  expect refusal("down") == "1: this line needs a machine's name"
  expect refusal("down Dryer") == `1: no machine is called "Dryer"`
  expect refusal("down Store") == `1: no machine is called "Store"`
  expect refusal("\nrepair Melt pump\n 1 x Seal\ndown MELT pump")
    == `4: "MELT pump" is already listed on line 2`
  expect refusal("repair Melt pump\n # 1 x Seal") == "1: this repair lists no parts"
  expect refusal("repair Washer\n 1 x Bearing")
    == "1: only a vital machine can be repaired, and Washer isn't one"
}

test "more of a part than is fitted is refused, at the line that makes it too many" {
  heading = each("repair Melt pump\n", "down Melt pump\n")
  expect refusal(heading + " 1 x Motor\n 3 x Bearing\n 1 x Bearing")
    == `3: this makes 5 of "Bearing", but Melt pump has 4`
  expect refusal(heading + " 1 x Bearing\n 2 x Shaft")
    == `3: this makes 5 of "Bearing", but Melt pump has 4`
  expect refusal(heading + " 1 x Fuse") == `2: this makes 1 of "Fuse", but Melt pump has 0`
  expect refusal(heading + " 1 x Sael") == `2: this makes 1 of "Sael", but Melt pump has 0`
  expect refusal(heading + " 1 x Seal\n 9223372036854775807 x Seal")
    == `3: this makes 9223372036854775808 of "Seal", but Melt pump has 2`
  expect refusal(heading + " 9223372036854775807 x Motor")
    == `2: there are too many of "Motor" to count`
}

test "lines are read as in the station file" {
  expect refusal("down Washer\n Bearing") == `2: expected a count and a part, as in "2 x Bearing"`
  expect refusal("down Washer\n 0 x Bearing").starts_with("2: expected a whole number from 1 to")
  expect refusal("down Washer\n 1 x Bearing # 6204").starts_with("2: this # could start a number")
  expect refusal("down Washer # 2").starts_with("1: this # could start a number")
  expect jobs_in("\u{feff}down Washer\r\n 1 x Bear\u{ad}ing\r\n") == ["down Washer, 1 Bearing"]
}

test "a donor can be named anywhere among a repair's parts, and its name matches as usual" {
  lines = each(
    " borrow from Washer\n 1 x Seal\n 1 x Bearing",
    " 1 x Seal\n borrow  from  WASHER # due for an overhaul\n 1 x Bearing",
    " 1 x Seal\n 1 x Bearing\n borrow from wash\u{ad}er",
  )

  expect jobs_in("repair Melt pump\n{lines}")
    == ["repair Melt pump, 1 Bearing, 1 Seal, from Washer"]
}

const seal_repair: Str = "repair Melt pump\n 1 x Seal\n"

test "mistakes in a borrow from line are refused at that line" {
  expect refusal("{seal_repair} borrow from Dryer") == `3: no machine is called "Dryer"`
  expect refusal("{seal_repair} borrow from Store") == `3: no machine is called "Store"`
  expect refusal("{seal_repair} borrow from Washer\n borrow from Washer")
    == "4: this repair already has a borrow from line"
  expect refusal("down Melt pump\n borrow from Washer")
    == "2: only a repair can have a borrow from line"
  expect refusal("{seal_repair} {each("borrow", "borrow from", "borrow Washer")}")
    == `3: expected a line such as "borrow from Washer"`
  expect refusal("{seal_repair} Borrow from Washer")
    == `3: expected a count and a part, as in "2 x Bearing", or a borrow from line`
  expect refusal("{seal_repair} borrow from Washer # 2").starts_with("3: this # could start a")
}

test "a donor can't be out of action, wherever the file says that it is" {
  words = "only a running machine can be named here, and"
  expect refusal("down washer\n{seal_repair} borrow from Washer")
    == "4: {words} \"Washer\" is listed on line 1"
  expect refusal("{seal_repair} borrow from Washer\n{each("down", "repair")} WASHER\n 1 x Motor")
    == "3: {words} \"Washer\" is listed on line 4"
  expect refusal("{seal_repair} borrow from Melt pump")
    == "3: {words} \"Melt pump\" is listed on line 1"
}

test "a repair that only names a donor is still empty" {
  expect refusal("repair Melt pump\n borrow from Washer") == "1: this repair lists no parts"
}

test "of a mistake in a part and one in a donor, the earlier is reported" {
  expect refusal("{seal_repair} 1 x Fuse\n borrow from Dryer").starts_with("3: this makes 1 of")
  expect refusal("{seal_repair} borrow from Washer\n 1 x Fuse\ndown Washer")
    .starts_with("3: only a running machine")
  expect refusal("{seal_repair} borrow from Washer\nmachine Washer")
    == "4: a line at the margin has to start with repair or down"
}

fn spellings_in(lines: Str) -> List<List<Text>> {
  station = reading.parse(station_file)
  parse("repair MELT PUMP\n{lines}", station).spellings.merged(earlier: station.spellings)
}

test "a spelling that the station file doesn't have is listed after those that it has" {
  expect spellings_in(" 1 x Seal\n 1 x BELT  A42\n 1 x Motor").is_empty()
  expect spellings_in(" 1 x seal\n 1 x MOTOR\n 1 x SEAL")
    == [["Seal", "seal", "SEAL"], ["Motor", "MOTOR"]]
  expect spellings_in(" 1 x belt a42") == [["Belt A42", "BELT A42", "belt a42"]]
  expect spellings_in(" 1 x bearing\ndown Washer\n 1 x bearing") == [["Bearing", "bearing"]]
}

test "names are listed by their first line, even if that has the station file's spelling" {
  expect spellings_in(" 1 x Seal\n 1 x MOTOR\n 1 x SEAL") == [["Seal", "SEAL"], ["Motor", "MOTOR"]]
}
