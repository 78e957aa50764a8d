import ./reading

const stocked_pump = """
  service Water
    vital
    needs 1
  assembly Head
    2 x Seal
  machine Pump
    supplies 1 to Water
    1 x Seal
    1 x Head
  shelf Store
    3 x Seal
  """

test "a station with all its spares on a shelf has one card, no tags and nothing missing" {
  station = reading.parse(stocked_pump)
  papers = Paperwork(station, "1")
  [card] = papers.card_pages() else panic("expected one page")
  expect card.text.ends_with("""
    Seal - fitted: 3 (1 in no assembly, 2 in Head)
      1. Shelf: Store has 3

    """)
  expect papers.tag_pages().is_empty()
  expect papers.no_fallback_page().text
    .ends_with("=\nNone. Every listed part of every vital machine has a source.\n")
}
