import ./reading

const stocked_pump = """
  service Water
    vital
    needs 1
  assembly Head
    2 x Seal
  machine Pump
    supplies 1 to Water
    1 x Seal
    1 x Head
  shelf Store
    3 x Seal
  """

test "a station with all its spares on a shelf has one card, no tags and nothing missing" {
  station = reading.parse(stocked_pump)
  papers = Paperwork(station, "1")
  [card] = papers.card_pages() else panic("expected one page")
  expect card.text.ends_with("""
    Seal - fitted: 3 (1 in no assembly, 2 in Head)
      1. Shelf: Store has 3

    """)
  expect papers.tag_pages().is_empty()
  expect papers.no_fallback_page().text
    .ends_with("=\nNone. Every listed part of every vital machine has a source.\n")
}

// The plant backs up water and power. The boiler is needed for heat and power, but not for water.
const linked_services = """
  service Water
    vital
    needs 10 L
  service Heat
    vital
    needs 1
  service Power
    vital
    needs 60 kW
  service Sauna
    costs 2
    needs 1
  machine Pump
    supplies 30 to Water
    supplies 1 to Sauna
    1 x Seal
  machine Plant
    supplies 20 to Water
    supplies 40 to Power
    supplies 1 to Sauna
    1 x Seal
  machine Boiler
    supplies 12 to Water
    supplies 1 to Heat
    supplies 70 to Power
    1 x Seal
  """

test "a cost leaves out the broken machine, and a refusal names only what would be short" {
  station = reading.parse(linked_services)
  expect Paperwork(station, "1").card_pages()[0].text.ends_with("""
    Seal - fitted: 1
      1. Borrow: Plant has 1
         Cost: uses up a vital reserve, after which Water has 12 L and needs 10;
         uses up a vital reserve, after which Power has 70 kW and needs 60; Sauna
         falls short (2 points)
      Do not take from: Boiler (needed for Heat and Power)

    """)
}

test "a tag has a checklist for each of the donor's vital services" {
  station = reading.parse(linked_services)
  expect Paperwork(station, "1").tag_pages()[1].text.contains("""
    Water is VITAL. Stop this machine only if 10 L is still coming from:
      [ ] Pump: 30 L
      [ ] Boiler: 12 L
    Power is VITAL. Stop this machine only if 60 kW is still coming from:
      [ ] Boiler: 70 kW
    Without this machine, Sauna has 1 and needs 1.
    """)
}
