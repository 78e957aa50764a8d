// Puts the cards, the donors' tags and the list of parts with no fallback into words.
import ./borrowing
import ./cards { Card, Entry, Source }
import ./counting { Holding }
import ./page { Page }
import ./phrases { name_and_location, name_and_reason, subtitle, supply_and_need, with_unit }
import ./sharing { Reliance }
import ./station { HolderId, Service, Station }

const card_instructions = """
  Use the first source that still has the part. Borrow from only one machine,
  and read its tag first: this card assumes that all the others are running.
  """

// The edition is printed on every page, so that papers from different runs can be told apart.
pub type Paperwork { station: read Station, edition: Text, cards: List<Card>, reliance: Reliance }
  claim @reliance.counts(@cards)

pub fn Paperwork.new(station: Station, edition: Str) -> Paperwork {
  all_cards = cards.make_cards(station)
  Paperwork { station, edition, reliance: Reliance(all_cards), cards: all_cards }
}

fn Paperwork.new_page(self, title: Str) -> Page { Page(title, subtitle(@station, @edition)) }

// For example "5 (1 in no assembly, 4 in Motor)".
fn count_and_spots(holding: Holding) -> Text {
  if holding.spots is [only] {
    return if only.assembly is some(assembly) {
      "{holding.count} in {assembly}"
    } else {
      "{holding.count}"
    }
  }

  spots = holding.spots.map(spot => match spot.assembly {
    some(assembly) => "{spot.count} in {assembly}"
    none => "{spot.count} in no assembly"
  })

  "{holding.count} ({spots.join(", ")})"
}

fn loss_in_words(service: Service, machine: HolderId) -> Text {
  left = service.supply_without([machine])
  "Without this machine, {supply_and_need(service, left)}."
}

fn Paperwork.cost_in_words(self, broken: HolderId, donor: HolderId) -> Text {
  effects = @station.services.filter_map(service => {
    if not service.is_supplied_by(donor) { return none }
    left = supply_and_need(service, service.supply_without([broken], donor))
    match service.importance {
      :vital => "uses up a vital reserve, after which {left}"
      :ordinary(cost) if borrowing.is_left_short(service, [broken], donor) => {
        "{service.name} falls short ({cost.with_noun("point")})"
      }
      :ordinary(_) => none
    }
  })

  if effects.is_empty() { "no service falls short" } else { effects.join("; ") }
}

fn Paperwork.shared_mark(self, holder: HolderId, spare: Str) -> Text {
  spec listed_on = sharing.count_cards_listing(@cards, holder, spare)
  claim result == if listed_on >= 2 { " [SHARED by {listed_on} cards]" } else { "" }

  if @reliance.shared_by(holder, spare) is some(count) { " [SHARED by {count} cards]" } else { "" }
}

fn Paperwork.add_source(self, edit page: Page, card: Card, part: Str, rank: Int, source: Source) {
  holder = @station.holders[source.holder]
  action = if source.cost is :shelf { "Shelf" } else { "Borrow" }
  marker = "  {rank}. "
  margin = " ".repeat(marker.size)
  stock = count_and_spots(holder.parts[source.spare])
  mark = @shared_mark(source.holder, source.spare)
  page.item(marker, "{action}: {name_and_location(holder)} has {stock}{mark}")
  if source.spare != part { page.item(margin, "Substitute: {source.spare}") }
  if source.cost is not :shelf {
    page.item(margin, "Cost: {@cost_in_words(card.machine, source.holder)}")
  }
}

fn Paperwork.add_withheld(self, edit page: Page, margin: Str, card: Card, entry: Entry) {
  if entry.withheld.is_empty() { return }
  machines = entry.withheld.map(donor => name_and_reason(@station, [card.machine], donor))
  page.item(margin, "Do not take from: {machines.join(", ")}")
}

fn Paperwork.entry_heading(self, card: Card, entry: Entry) -> Text {
  "{entry.part} - fitted: {count_and_spots(@station.holders[card.machine].parts[entry.part])}"
}

fn Paperwork.add_entry(self, edit page: Page, card: Card, entry: Entry) {
  page.blank_line()
  page.paragraph(@entry_heading(card, entry))
  for at, source in entry.sources { @add_source(edit page, card, entry.part, at + 1, source) }
  if entry.sources.is_empty() { page.item("  ", "NO FALLBACK") }
  @add_withheld(edit page, "  ", card, entry)
}

fn Paperwork.card_page(self, card: Card) -> Page {
  var page = @new_page("REPAIR CARD: {name_and_location(@station.holders[card.machine])}")
  for service in @station.services {
    if service.importance is :vital and service.is_supplied_by(card.machine) {
      page.paragraph(loss_in_words(service, card.machine))
    }
  }

  page.paragraph(card_instructions)
  for entry in card.entries { @add_entry(edit page, card, entry) }
  page
}

// Says which cards rely on a spare, and how many of it there are.
fn Paperwork.add_spare(self, edit page: Page, holder: HolderId, spare: Str) {
  stock = count_and_spots(@station.holders[holder].parts[spare])
  machines = @reliance.machines_relying_on(holder, spare).map(id => @station.holders[id].name)
  page.item("  ", "{spare}: {stock}{@shared_mark(holder, spare)}")
  page.item("    ", "For: {machines.join(", ")}")
}

// The marks on the cards only give a count, so this page names the cards.
fn Paperwork.shared_stock_page(self) -> Page? {
  var page = @new_page("SHARED SHELF STOCK"), has_any = false
  page.paragraph("Using one of these for one machine leaves fewer for the others.")
  for id: HolderId, holder in @station.holders {
    if holder.kind is not :shelf { continue }
    spares = holder.part_names().filter(spare => @reliance.shared_by(id, spare) is not none)
    if spares.is_empty() { continue }
    has_any = true
    page.blank_line()
    page.paragraph(name_and_location(holder))
    for spare in spares { @add_spare(edit page, id, spare) }
  }

  if has_any { page } else { none }
}

pub fn Paperwork.card_pages(self) -> List<Page> {
  var pages = @cards.map(card => @card_page(card))
  if @shared_stock_page() is some(last) { pages.push(last) }
  pages
}

// A card is printed before anything breaks, so the tag has the check to make on the day.
fn Paperwork.add_vital_check(self, edit page: Page, service: Service, donor: HolderId) {
  need = with_unit(service, service.needs)
  page.paragraph("{service.name} is VITAL. Stop this machine only if {need} is still coming from:")
  for supply in service.supplies {
    if supply.machine != donor {
      page.item(
        "  [ ] ",
        "{@station.holders[supply.machine].name}: {with_unit(service, supply.amount)}",
      )
    }
  }
}

fn Paperwork.tag_page(self, donor: HolderId, spares: [Text]) -> Page {
  var page = @new_page("DONOR TAG: {name_and_location(@station.holders[donor])}")
  for service in @station.services {
    if not service.is_supplied_by(donor) { continue }
    if service.importance is :vital {
      @add_vital_check(edit page, service, donor)
    } else {
      page.paragraph(loss_in_words(service, donor))
    }
  }

  page.paragraph("It may give up these parts, but only for the machines named:")
  page.blank_line()
  for spare in spares { @add_spare(edit page, donor, spare) }
  page.blank_line()
  page.paragraph("Part taken: __________________________ For: __________________________")
  page.paragraph("By: __________________________________ Date: _________________________")
  page
}

// There's a tag for each machine that some card borrows from.
pub fn Paperwork.tag_pages(self) -> List<Page> {
  var pages = List<Page>()
  for id: HolderId, holder in @station.holders {
    if holder.kind is not :machine { continue }
    spares =
      holder.part_names().filter(spare => not @reliance.machines_relying_on(id, spare).is_empty())
    if not spares.is_empty() { pages.push(@tag_page(id, spares)) }
  }

  pages
}

pub fn Paperwork.no_fallback_page(self) -> Page {
  var page = @new_page("PARTS WITH NO FALLBACK")
  exposed = @cards.filter(card => card.entries.any(entry => entry.sources.is_empty()))
  page.paragraph(
    if exposed.is_empty() {
      "None. Every listed part of every vital machine has a source."
    } else {
      "No shelf has these parts or a substitute, and no machine can spare one."
    }
  )
  for card in exposed {
    page.blank_line()
    page.paragraph(name_and_location(@station.holders[card.machine]))
    for entry in card.entries {
      if not entry.sources.is_empty() { continue }
      page.item("  ", @entry_heading(card, entry))
      @add_withheld(edit page, "    ", card, entry)
    }
  }

  page
}
