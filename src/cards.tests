import ./reading

const pump = """
  service Water
    vital
    needs 1
  machine Pump
    supplies 1 to Water
    2 x Seal

  """

// Lists the sources of the first card's first part.
fn sources_in(text: Str) -> List<Text> {
  station = reading.parse(text)
  make_cards(station)[0].entries[0].sources
    .map(source => { "{station.holders[source.holder].name}: {source.spare}" })
}

test "only vital machines get cards, which list every part by name" {
  station = reading.parse(pump + "  1 x belt\n  1 x Axle\nmachine Washer\n  1 x Drum")
  [card] = make_cards(station) else panic("expected one card")
  expect station.holders[card.machine].name == "Pump"
  expect card.entries.map(entry => entry.part) == ["Axle", "belt", "Seal"]
}

test "even a substitute on a shelf comes before borrowing, and cheaper donors come first" {
  expect sources_in(
    pump + """
      service Laundry
        needs 1
        costs 3
      machine Washer
        supplies 1 to Laundry
        1 x Seal
      machine Scrap
        1 x Packing
        1 x Seal
      shelf Store
        1 x Packing
      substitute Packing
        replaces Seal
        replaces Seal
      """
  ) == ["Store: Packing", "Scrap: Seal", "Scrap: Packing", "Washer: Seal"]
}

test "a substitution works neither backwards nor in a chain" {
  expect sources_in(
    pump + """
      shelf Store
        1 x Washer
        1 x Packing
        1 x Rope
      substitute Seal
        replaces Washer
      substitute Packing
        replaces Seal
      substitute Rope
        replaces Packing
      """
  ) == ["Store: Packing"]
}

test "a machine isn't its own donor, and one that can't be spared is withheld" {
  station = reading.parse(
    pump + """
        1 x Packing
      machine Twin
        supplies 1 to Water
        1 x Seal
        1 x Packing
      substitute Packing
        replaces Seal
      """
  )
  expect make_cards(station)[0].entries[1]
    == Entry { part: "Seal", sources: [], withheld: [HolderId.at(station.holders, 1)] }
}
