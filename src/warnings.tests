import ./reading

fn warnings_for(text: Str) -> List<Text> { find(reading.parse(text)) }

test "a vital service that's already short, and a vital machine with no parts" {
  expect warnings_for("service Heat\n vital\n needs 9\nmachine Stove\n supplies 8 to Heat") == [
    "Heat is short with every machine running: it has 8 and needs 9",
    "Stove is vital, but lists no parts",
  ]
  expect warnings_for("service Tea\n costs 1\n needs 9\nmachine Kettle\n supplies 8 to Tea")
    .is_empty()
}

test "part names that match nothing" {
  expect warnings_for("""
    machine Pump
      1 x Seal
    shelf Store
      1 x Seel
      1 x Packing
    substitute Packing
      replaces Sael
    substitute Rope
      replaces Seal
    """)
    == [
      `"Seel" is on a shelf, but fits no machine`,
      `"Sael" has a substitute, but is in no machine`,
      `"Rope" is a substitute, but no shelf or machine has one`,
    ]
}

test "an assembly whose name is misspelled in its machine" {
  expect warnings_for("machine Pump\n  1 x Moter\nassembly Motor\n  2 x Bearing")
    == [`"Motor" is an assembly, but no machine, shelf or assembly lists it`]
}
