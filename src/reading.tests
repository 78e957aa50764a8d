import ./outline { Mistake }

fn refusal(text: Str) -> Text {
  _ = parse(text) catch Mistake { line, message } { return "{line}: {message}" }
  "accepted"
}

test "machines and shelves hold parts, and assemblies that are listed anywhere in the file" {
  station = parse("""
    station Kestrel Ridge
    machine Pump
      location Tank room
      2 x Motor
      1 x Bearing
    shelf Store
      1 x Motor
      0 x Seal
    assembly Motor
      2 x Bearing
    """)
  expect station.name == "Kestrel Ridge"
  [pump, store] = station.holders else panic("expected two holders")
  expect pump.kind == :machine and pump.location == "Tank room" and pump.parts["Bearing"].count == 5
  expect store.kind == :shelf and store.parts.keys() == ["Bearing"]
}

test "names match whatever their case and spacing, and repeated lines add up" {
  station = parse("shelf Store\n  1 x Ölfilter A\n  2 x öLFILTER   a")
  expect station.holders[0].parts["Ölfilter A"].count == 3
}

test "an assembly is still opened if its name was pasted with a soft hyphen" {
  station = parse("machine Pump\n  1 x Mo\u{ad}tor\nassembly Motor\n  2 x Bearing")
  expect station.holders[0].parts.keys() == ["Bearing"]
}

const example_station: Str = embed "../example/station.txt"

// A soft hyphen, zero-width spaces and joiners, a variation selector and a byte-order mark.
const invisible: [Str] = ["\u{ad}", "\u{200b}", "\u{200d}", "\u{2060}", "\u{fe0f}", "\u{feff}"]

test "invisible characters change nothing, wherever they are" (places: List<(u16, u8)>) {
  var chars = example_station.char_list().map(char => "{char}")
  for (at, which) in places {
    chars.insert(Int(at) % chars.size, invisible[Int(which) % invisible.size])
  }

  expect parse(chars.join("")) == parse(example_station)
}

test "mistakes in headings are refused" {
  expect refusal("2 x Seal")
    .starts_with("1: a line at the margin has to start with one of: station,")
  expect refusal("machine") == "1: this machine needs a name"
  expect refusal("station A\nstation B") == "2: there's already a station line"
  expect refusal("station A\n  1 x Seal") == "2: nothing can be indented under a station line"
  expect refusal("machine Pump\nshelf PUMP") == `2: "PUMP" is already listed on line 1`
}

test "mistakes in parts lists are refused" {
  expect refusal("shelf Store\n  6204 bearing")
    == `2: expected a count and a part, as in "2 x Bearing", or a location line`
  expect refusal("machine Pump\n  0 x Seal")
    == `2: expected a whole number from 1 to 9223372036854775807, but found "0"`
  expect refusal("shelf Store\n  -1 x Seal").starts_with("2: expected a whole number from 0")
  expect refusal("shelf Store\n  location") == "2: the location is blank"
  expect refusal("shelf Store\n  9223372036854775807 x Nut\n  1 x Nut")
    == `3: there are too many of "Nut" to count`
}

test "mistakes in assemblies are refused" {
  expect refusal("assembly Motor") == "1: this assembly lists no parts"
  expect refusal("assembly A\n  1 x Nut\nassembly a\n  1 x Nut")
    == `3: "a" is already listed on line 1`
  expect refusal("assembly A\n  1 x B\nassembly B\n  1 x C\nassembly C\n  1 x B")
    == "3: this assembly holds itself: B > C > B"
  expect refusal("assembly Box\n  9223372036854775807 x Nut\nshelf Store\n  2 x Box")
    == `3: there are too many of "Nut" to count`
}

test "a machine is vital if it supplies a vital service" {
  station = parse("""
    machine Generator
      supplies 80 to power
      supplies 1 to Access to the sauna
    machine Stove
      supplies 1 to Access to the sauna
    service Power
      vital
      needs 60 kW
    service Access to the sauna
      needs 1
      costs 2
    """)
  (generator, stove) = (HolderId.at(station.holders, 0), HolderId.at(station.holders, 1))
  expect station.services[0] == Service {
    name: "Power",
    importance: :vital,
    needs: 60,
    unit: "kW",
    supplies: [Supply { machine: generator, amount: 80 }],
  }

  expect station.services[1].importance == :ordinary(2) and station.services[1].supplies.size == 2
  expect station.is_vital(generator) and not station.is_vital(stove)
}

test "a service has to say what it needs and how much it matters" {
  unclear = `1: this service needs either the line "vital" or a line such as "costs 5"`
  expect refusal("service Heat\n  needs 1" + each("", "\n  vital no", "\n  vital\n  costs 1"))
    == unclear
  expect refusal("service Heat\n  vital") == `1: this service needs a line such as "needs 60 kW"`
  expect refusal("service Heat\n  vital\n  needs 1.5 kW").ends_with(`but found "1.5"`)
  expect refusal("service Heat\n  vital\n  needs 1\n  needs 2") == "4: there's already a needs line"
  expect refusal("service Heat\n  2 x Nut") == "2: expected a needs, vital or costs line"
}

test "a need that's written in groups of digits isn't read as its first group" {
  heat = "service Heat\n  vital\n  needs "
  expect refusal(heat + each("1 200", "1 200 kW", "1 200kW", "1\u{202f}200 kW"))
    == "3: write the need as one number without spaces, and put no other in its unit"
  expect parse(heat + "1200 m3").services[0].unit == "m3"
}

test "a need that's written as a product isn't read as its first number" {
  expect parse("service Power\n  vital\n  needs 2 x 40 kW") fails Mistake { line: 3, .. }
}

type Amount = Int where it >= 1

const units: [Str] = ["kW", "L per day", "m3", "m³/h", "kg CO2", "°C", "%", "кВт"]
const joins: [Str] = [" ", " x ", " x", " X", " × ", " *", " + ", " - ", " to ", " ,", " .", " ("]

test "a need with one number is that number, whatever its unit" (amount: Amount) {
  unit = each(units)
  service = parse("service Heat\n  vital\n  needs {amount} {unit}").services[0]
  expect service.needs == amount and service.unit == unit
}

test "a need with two numbers is refused, however they're joined" (first: Amount, second: Amount) {
  for number in ["{second}", "２", "٢", "½", "³"] {
    for join in joins {
      for unit in units {
        for need in ["{first}{join}{number} {unit}", "{first} {unit}{join}{number}"] {
          expect parse("service Heat\n  vital\n  needs {need}") fails Mistake { line: 3, .. }
        }
      }
    }
  }
}

test "mistakes in supplies are refused" {
  heat = "service Heat\n  vital\n  needs 1\n"
  expect refusal(heat + "machine Boiler\n  supplies 1 to Haet") == `5: no service is called "Haet"`
  expect refusal(heat + "machine Boiler\n  supplies Heat").starts_with("5: expected an amount and")
  expect refusal(heat + "machine Boiler\n  supplies 1 to Heat\n  supplies 2 to heat")
    == `6: this machine already supplies "heat"`
  expect refusal(heat + "shelf Store\n  supplies 1 to Heat").starts_with("5: expected a count and")
}

test "a substitution is read in the direction stated" {
  station =
    parse("shelf Store\n  1 x Sealed\nsubstitute SEALED\n  replaces Open\n  replaces Shielded")
  expect station.substitutions == [
    Substitution { spare: "Sealed", replaces: "Open" },
    Substitution { spare: "Sealed", replaces: "Shielded" },
  ]
}

test "mistakes in substitutions are refused" {
  expect refusal("substitute Sealed") == "1: this substitute replaces nothing"
  expect refusal("substitute Sealed\n  for Open") == `2: expected a line such as "replaces Bearing"`
  expect refusal("assembly Motor\n  1 x Nut\nsubstitute Crank\n  replaces motor")
    == `4: "Motor" is an assembly, and only parts can be substituted`
}

test "a shelf's 0 x line is a spelling, but not the one that's printed" {
  station = parse("shelf Store\n  0 x BELT\nmachine Pump\n  1 x Belt")
  expect station.spellings.merged() == [["BELT", "Belt"]]
  expect station.holders[1].parts.keys() == ["Belt"]
}
