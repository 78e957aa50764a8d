// Puts the cards into words.
import ./borrowing
import ./cards { Card, Entry, Source }
import ./counting { Holding }
import ./page { Page }
import ./station { Holder, HolderId, Service, Station }

// The edition is printed on every page, so that papers from different runs can be told apart.
pub type Paperwork { station: read Station, edition: Text, cards: List<Card> }

pub fn Paperwork.new(station: Station, edition: Str) -> Paperwork {
  Paperwork { station, edition, cards: cards.make_cards(station) }
}

fn Paperwork.new_page(self, title: Str) -> Page {
  Page(
    title,
    if @station.name is some(name) { "{name}, edition {@edition}" } else { "Edition {@edition}" },
  )
}

fn name_and_location(holder: Holder) -> Text {
  if holder.location is some(location) { "{holder.name} ({location})" } else { holder.name }
}

// For example "5 (1 on its own, 4 in Motor)".
fn count_and_spots(holding: Holding) -> Text {
  if holding.spots is [only] {
    return if only.assembly is some(assembly) {
      "{holding.count} in {assembly}"
    } else {
      "{holding.count}"
    }
  }

  spots = holding.spots.map(spot => match spot.assembly {
    some(assembly) => "{spot.count} in {assembly}"
    none => "{spot.count} in no assembly"
  })

  "{holding.count} ({spots.join(", ")})"
}

// For example "Power has 80 kW and needs 60".
fn supply_and_need(service: Service, supply: i128) -> Text {
  unit = if service.unit is some(name) { " {name}" } else { "" }
  "{service.name} has {supply}{unit} and needs {service.needs}"
}

fn Paperwork.cost_in_words(self, broken: HolderId, donor: HolderId) -> Text {
  effects = @station.services.filter_map(service => {
    if not service.is_supplied_by(donor) { return none }
    left = supply_and_need(service, borrowing.supply_left(service, broken, donor))
    match service.importance {
      :vital => "uses up a vital reserve, after which {left}"
      :ordinary(cost) if borrowing.is_left_short(service, broken, donor) => {
        "{service.name} falls short ({cost.with_noun("point")})"
      }
      :ordinary(_) => none
    }
  })

  if effects.is_empty() { "no service falls short" } else { effects.join("; ") }
}

fn Paperwork.add_source(self, edit page: Page, card: Card, part: Str, rank: Int, source: Source) {
  holder = @station.holders[source.holder]
  action = if source.cost is :shelf { "Shelf" } else { "Borrow" }
  marker = "  {rank}. "
  margin = " ".repeat(marker.size)
  page.item(
    marker,
    "{action}: {name_and_location(holder)} has {count_and_spots(holder.parts[source.spare])}",
  )
  if source.spare != part { page.item(margin, "Substitute: {source.spare}") }
  if source.cost is not :shelf {
    page.item(margin, "Cost: {@cost_in_words(card.machine, source.holder)}")
  }
}

fn Paperwork.withheld_in_words(self, broken: HolderId, withheld: [HolderId]) -> Text {
  withheld
    .map(donor => {
      short = @station.services.filter_map(service => {
        if service.importance is :vital and borrowing.is_left_short(service, broken, donor) {
          service.name
        } else {
          none
        }
      })

      "{@station.holders[donor].name} (needed for {short.join(" and ")})"
    })
    .join(", ")
}

fn Paperwork.add_entry(self, edit page: Page, card: Card, entry: Entry) {
  fitted = @station.holders[card.machine].parts[entry.part]
  page.blank_line()
  page.paragraph("{entry.part} - fitted: {count_and_spots(fitted)}")
  for at, source in entry.sources { @add_source(edit page, card, entry.part, at + 1, source) }
  if entry.sources.is_empty() { page.item("  ", "NO FALLBACK") }
  if not entry.withheld.is_empty() {
    page.item("  ", "Do not take from: {@withheld_in_words(card.machine, entry.withheld)}")
  }
}

fn Paperwork.card_page(self, card: Card) -> Page {
  var page = @new_page("REPAIR CARD: {name_and_location(@station.holders[card.machine])}")
  for service in @station.services {
    if service.importance is :vital and service.is_supplied_by(card.machine) {
      left = borrowing.supply_left(service, card.machine, card.machine)
      page.paragraph("Without this machine, {supply_and_need(service, left)}.")
    }
  }

  page.paragraph(
    "Use the first source that still has the part. Borrow from only one machine: this card assumes that all the others are running."
  )
  for entry in card.entries { @add_entry(edit page, card, entry) }
  page
}

pub fn Paperwork.card_pages(self) -> List<Page> { @cards.map(card => @card_page(card)) }
