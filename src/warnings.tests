import ./reading

fn warnings_for(text: Str) -> List<Text> { find(reading.parse(text)) }

test "a vital service that's already short, and a vital machine with no parts" {
  expect warnings_for("service Heat\n vital\n needs 9\nmachine Stove\n supplies 8 to Heat") == [
    "Heat is short with every machine running: it has 8 and needs 9",
    "Stove is vital, but lists no parts",
  ]
  expect warnings_for("service Tea\n costs 1\n needs 9\nmachine Kettle\n supplies 8 to Tea")
    .is_empty()
}

test "part names that match nothing" {
  expect warnings_for("""
    machine Pump
      1 x Seal
    shelf Store
      1 x Seel
      1 x Packing
    substitute Packing
      replaces Sael
    substitute Rope
      replaces Seal
    """)
    == [
      `"Seel" is on a shelf, but fits no machine`,
      `"Sael" has a substitute, but is in no machine`,
      `"Rope" is a substitute, but no shelf or machine has one`,
    ]
}

test "an assembly whose name is misspelled in its machine" {
  expect warnings_for("machine Pump\n  1 x Moter\nassembly Motor\n  2 x Bearing")
    == [`"Motor" is an assembly, but no machine, shelf or assembly lists it`]
}

type Assembly = motor | head | shaft | rotor

// Each assembly has a part of its own, which shows whether it was counted anywhere.
test "an assembly's parts never go uncounted without a warning" (
  in_machine: List<Assembly>,
  on_shelf: List<Assembly>,
  nestings: List<(Assembly, Assembly)>,
) {
  var text = "machine Pump\n" + in_machine.map(each => " 1 x {each.name.upper_ascii()}\n").join("")
  text.add("shelf Store\n" + on_shelf.map(each => " 1 x {each.name}\n").join(""))

  // An assembly only holds later ones, so there's no loop.
  held = nestings.filter(((outer, inner)) => Int(outer) < Int(inner))
  for assembly in Assembly.all {
    text.add("assembly {assembly.name}\n 1 x {assembly.name} bolt\n")
    for (outer, inner) in held {
      if outer == assembly { text.add(" 1 x {inner.name}\n") }
    }
  }

  station = reading.parse(text)
  uncounted = Assembly.all.filter(
    each => not station.holders.any(holder => holder.parts.has("{each.name} bolt"))
  )

  // The outermost are named, since listing those would bring in the rest.
  expect find(station).filter(warning => warning.contains("is an assembly"))
    == uncounted
      .filter(each => not held.any(((_, inner)) => inner == each))
      .map(each => "\"{each.name}\" is an assembly, but no machine, shelf or assembly lists it")
}

test "an assembly that a shelf has run out of isn't a slip" {
  expect warnings_for("shelf Store\n  0 x Seal kit\nassembly Seal kit\n  2 x Seal").is_empty()
}
