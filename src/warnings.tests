import ./reading

fn warnings_for(text: Str) -> List<Text> { find(reading.parse(text)) }

test "a vital service that's already short, and a vital machine with no parts" {
  expect warnings_for("service Heat\n vital\n needs 9\nmachine Stove\n supplies 8 to Heat") == [
    "Heat is short with every machine running: it has 8 and needs 9",
    "Stove is vital, but lists no parts",
  ]
  expect warnings_for("service Tea\n costs 1\n needs 9\nmachine Kettle\n supplies 8 to Tea")
    .is_empty()
}

table Use | importance: Str {
  heat    | "vital"
  laundry | "costs 3"
  scrap   | "costs 0"
}

type Place = shelf | machine(supplies: List<Use>)

test "just the machines that supply nothing get a warning that they're free, one each" (
  places: List<(Place, Bool)>,
) {
  var text = Use.all.map(use => "service {use.name}\n {use.importance}\n needs 1\n").join("")
  var expected = List<Text>()
  for at, (place, has_parts) in places {
    text.add("{if place is :shelf { "shelf" } else { "machine" }} P{at}\n")
    if has_parts { text.add(" 1 x Seal\n 2 x Belt\n") }
    :machine(supplies) = place else continue
    for use in Use.all {
      if supplies.has(use) { text.add(" supplies 1 to {use.name}\n") }
    }

    if supplies.is_empty() {
      expected.push("P{at} supplies no service, so stopping it counts as free")
    }
  }

  expect warnings_for(text).filter(warning => warning.contains("free")) == expected
}

test "part names that match nothing" {
  expect warnings_for("""
    machine Pump
      1 x Seal
    shelf Store
      1 x Seel
      1 x Packing
    substitute Packing
      replaces Sael
    substitute Rope
      replaces Seal
    """)
    == [
      "Pump supplies no service, so stopping it counts as free",
      `"Seel" is on a shelf, but fits no machine`,
      `"Sael" has a substitute, but is in no machine`,
      `"Rope" is a substitute, but no shelf or machine has one`,
    ]
}

test "an assembly whose name is misspelled in its machine" {
  expect warnings_for("machine Pump\n  1 x Moter\nassembly Motor\n  2 x Bearing") == [
    "Pump supplies no service, so stopping it counts as free",
    `"Motor" is an assembly, but no machine, shelf or assembly lists it`,
  ]
}

type Assembly = motor | head | shaft | rotor

// Each assembly has a part of its own, which shows whether it was counted anywhere.
test "an assembly's parts never go uncounted without a warning" (
  in_machine: List<Assembly>,
  on_shelf: List<Assembly>,
  nestings: List<(Assembly, Assembly)>,
) {
  var text = "machine Pump\n" + in_machine.map(each => " 1 x {each.name.upper_ascii()}\n").join("")
  text.add("shelf Store\n" + on_shelf.map(each => " 1 x {each.name}\n").join(""))

  // An assembly only holds later ones, so there's no loop.
  held = nestings.filter(((outer, inner)) => Int(outer) < Int(inner))
  for assembly in Assembly.all {
    text.add("assembly {assembly.name}\n 1 x {assembly.name} bolt\n")
    for (outer, inner) in held {
      if outer == assembly { text.add(" 1 x {inner.name}\n") }
    }
  }

  station = reading.parse(text)
  uncounted = Assembly.all.filter(
    each => not station.holders.any(holder => holder.parts.has("{each.name} bolt"))
  )

  // The outermost are named, since listing those would bring in the rest.
  expect find(station).filter(warning => warning.contains("is an assembly"))
    == uncounted
      .filter(each => not held.any(((_, inner)) => inner == each))
      .map(each => "\"{each.name}\" is an assembly, but no machine, shelf or assembly lists it")
}

test "an assembly that a shelf has run out of isn't a slip" {
  expect warnings_for("shelf Store\n  0 x Seal kit\nassembly Seal kit\n  2 x Seal").is_empty()
}

// The last two ways to write the filter differ only in whether the Ö is one character or two.
table Thing | spellings: [Str] {
  belt      | ["Belt A42", "BELT A42", "belt a42"]
  resistor  | ["Resistor 1 mΩ", "Resistor 1 MΩ", "Resistor 1 mω"]
  filter    | ["ölfilter B", "\u{d6}lfilter B", "O\u{308}lfilter B"]
  motor     | ["Fan motor", "Fan Motor", "FAN MOTOR"]
}

type Role = fitted | shelved | run_out | nested | heading | replaced
type Way = Int where 0 <= it <= 2
type Gap = Int where 0 <= it <= 3

const gaps: [Str] = [" ", "  \t", "\u{a0}", "\u{ad} \u{200b}"]

data Mention { thing: Thing, role: Role, way: Way, gap: Gap }

fn Mention.spelling(self) -> Text { @thing.spellings[@way] }

// The motor is an assembly, and the rest are parts. `at` keeps the other headings apart.
fn Mention.block(self, at: Int) -> Text {
  name = @spelling().replace(" ", gaps[@gap])
  match @role {
    :fitted => "machine M{at}\n 1 x {name}\n"
    :shelved => "shelf S{at}\n 2 x {name}\n"
    :run_out => "shelf S{at}\n 0 x {name}\n"
    :nested => "assembly A{at}\n 1 x {name}\n"
    :heading if @thing is :motor => "assembly {name}\n 1 x Nut\n"
    :heading => "substitute {name}\n replaces Nut\n"
    :replaced => "substitute Nut\n replaces {name}\n"
  }
}

// These are further spellings of the same names, but none of them names a part or an assembly.
const other_names: Str = """
  station bELT A42
  service BeLT A42
    costs 1
    needs 1
  machine fAN MOTOR
    location x RESISTOR 1 MΩ
    supplies 1 to BElT A42
  shelf ÖLFILTER B
    location fan motor

  """

test "a name with several spellings gets one warning, which has them in the file's order" (
  drawn: List<Mention>,
) {
  // A file is refused if it defines an assembly twice, or substitutes for one.
  var mentions = List<Mention>()
  for mention in drawn {
    is_repeat = mentions.any(each => each.thing == mention.thing and each.role == mention.role)
    is_refused = mention.role is :replaced or (mention.role is :heading and is_repeat)
    if mention.thing is not :motor or not is_refused { mentions.push(mention) }
  }

  var text = copy other_names, things = List<Thing>()
  for at, mention in mentions {
    text.add(mention.block(at))
    things.push_unique(mention.thing)
  }

  expected = things.filter_map(thing => {
    var ways = List<Text>()
    for mention in mentions {
      if mention.thing == thing { ways.push_unique(mention.spelling()) }
    }

    match ways {
      [a, b] => "\"{a}\" and \"{b}\" count as the same thing"
      [a, b, c] => "\"{a}\", \"{b}\" and \"{c}\" count as the same thing"
      else => none
    }
  })

  expect warnings_for(text).filter(warning => warning.contains("same thing")) == expected
}
