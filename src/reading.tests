import ./outline { Mistake }

fn refusal(text: Str) -> Text {
  _ = parse(text) catch Mistake { line, message } { return "{line}: {message}" }
  "accepted"
}

test "machines and shelves hold parts, and assemblies that are listed anywhere in the file" {
  station = parse("""
    station Kestrel Ridge
    machine Pump
      location Tank room
      2 x Motor
      1 x Bearing
    shelf Store
      1 x Motor
      0 x Seal
    assembly Motor
      2 x Bearing
    """)
  expect station.name == "Kestrel Ridge"
  [pump, store] = station.holders else panic("expected two holders")
  expect pump.kind == :machine and pump.location == "Tank room" and pump.parts["Bearing"].count == 5
  expect store.kind == :shelf and store.parts.keys() == ["Bearing"]
}

test "names match whatever their case and spacing, and repeated lines add up" {
  station = parse("shelf Store\n  1 x Ölfilter A\n  2 x öLFILTER   a")
  expect station.holders[0].parts["Ölfilter A"].count == 3
}

test "mistakes in headings are refused" {
  expect refusal("2 x Seal")
    .starts_with("1: a line at the margin has to start with one of: station,")
  expect refusal("machine") == "1: this machine needs a name"
  expect refusal("station A\nstation B") == "2: there's already a station line"
  expect refusal("station A\n  1 x Seal") == "2: nothing can be indented under a station line"
  expect refusal("machine Pump\nshelf PUMP") == `2: "PUMP" is already listed on line 1`
}

test "mistakes in parts lists are refused" {
  expect refusal("shelf Store\n  6204 bearing")
    == `2: expected a count and a part, as in "2 x Bearing", or a location line`
  expect refusal("machine Pump\n  0 x Seal")
    == `2: expected a whole number from 1 to 9223372036854775807, but found "0"`
  expect refusal("shelf Store\n  -1 x Seal").starts_with("2: expected a whole number from 0")
  expect refusal("shelf Store\n  location") == "2: the location is blank"
  expect refusal("shelf Store\n  9223372036854775807 x Nut\n  1 x Nut")
    == `3: there are too many of "Nut" to count`
}

test "mistakes in assemblies are refused" {
  expect refusal("assembly Motor") == "1: this assembly lists no parts"
  expect refusal("assembly A\n  1 x Nut\nassembly a\n  1 x Nut")
    == `3: "a" is already listed on line 1`
  expect refusal("assembly A\n  1 x B\nassembly B\n  1 x C\nassembly C\n  1 x B")
    == "3: this assembly holds itself: B > C > B"
  expect refusal("assembly Box\n  9223372036854775807 x Nut\nshelf Store\n  2 x Box")
    == `3: there are too many of "Nut" to count`
}
