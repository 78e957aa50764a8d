import ./cards
import ./reading

test "a spare is shared when several cards list it, even as a substitute" {
  station = reading.parse("""
    shelf Store
      9 x Packing
      1 x Rope
    service Water
      vital
      needs 1
    machine Pump
      supplies 1 to Water
      1 x Seal
      1 x Cord
      1 x Rope
    machine Filter
      supplies 1 to Water
      1 x Packing
    substitute Packing
      replaces Seal
    substitute Rope
      replaces Cord
    """)
  reliance = Reliance(cards.make_cards(station))
  store = HolderId.at(station.holders, 0)
  expect reliance.shared_by(store, "Packing") == 2
  expect reliance.machines_relying_on(store, "Packing").map(id => station.holders[id].name)
    == ["Pump", "Filter"]

  // One card lists the rope twice, which isn't several cards.
  expect reliance.shared_by(store, "Rope") is none
  expect reliance.machines_relying_on(store, "Seal").is_empty()
}
