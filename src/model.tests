// Compares every character of the printed papers with a slow, plain model, on small generated
// stations. The model uses none of the program's code.
import ./paperwork { Paperwork }
import ./reading

type Part = belt | nut | seal
type Utility = water | laundry | power | sauna

// The shelves come last in the file, so that its order can't be what puts them first on a card.
type Place = m1 | m2 | m3 | m4 | m5 | store | hut

type Amount = Int where 0 <= it <= 2
type Need = Int where 1 <= it <= 3
type Points = Int where 0 <= it <= 3

data World {
  needs: [Need; 4],
  points: [Points; 4],
  supplies: [[Amount; 4]; 5],
  stock: [[Amount; 3]; 7],
  can_replace: [[Bool; 3]; 3],
}

const machines: [Place] = [:m1, :m2, :m3, :m4, :m5]
const vital: [Utility] = [:water, :power]

table unit(utility: Utility) -> Str {
  :water => " L per day"
  :sauna => " hours"
  else   => ""
}

table location(place: Place) -> Str? {
  :m2    => "under the floor of the old meteorological observatory"
  :store => "attic"
  else   => none
}

fn World.has(self, place: Place, part: Part) -> Int { @stock[Int(place)][Int(part)] }

fn World.gives(self, place: Place, utility: Utility) -> Int {
  if machines.has(place) { @supplies[Int(place)][Int(utility)] } else { 0 }
}

fn World.supplied_by(self, place: Place) -> List<Utility> {
  Utility.all.filter(utility => @gives(place, utility) > 0)
}

fn World.file(self) -> Text {
  var text = ""
  for utility in Utility.all {
    text.add("service {utility.name}\n needs {@needs[Int(utility)]}{unit(utility)}\n")
    text.add(if vital.has(utility) { " vital\n" } else { " costs {@points[Int(utility)]}\n" })
  }

  for place in Place.all {
    text.add("{if machines.has(place) { "machine" } else { "shelf" }} {place.name}\n")
    if location(place) is some(where_it_is) { text.add(" location {where_it_is}\n") }
    for utility in @supplied_by(place) {
      text.add(" supplies {@gives(place, utility)} to {utility.name}\n")
    }

    for part in Part.all.filter(each => @has(place, each) > 0) {
      text.add(" {@has(place, part)} x {part.name}\n")
    }
  }

  for spare in Part.all {
    for part in Part.all.filter(each => @can_replace[Int(spare)][Int(each)]) {
      text.add("substitute {spare.name}\n replaces {part.name}\n")
    }
  }

  text
}

fn World.left(self, utility: Utility, stopped: [Place]) -> Int {
  machines.filter(machine => not stopped.has(machine)).sum(machine => @gives(machine, utility))
}

fn World.percent_left(self, utility: Utility, stopped: [Place]) -> Int {
  100 * @left(utility, stopped) / @needs[Int(utility)]
}

fn World.left_short(self, broken: Place, donor: Place) -> List<Utility> {
  @supplied_by(donor).filter(utility => @percent_left(utility, [broken, donor]) < 100)
}

// Returns what stopping the donor costs, as a key to sort by, or none if that's not allowed.
fn World.harm(self, broken: Place, donor: Place) -> List<Int>? {
  if not machines.has(donor) { return [0] }
  short = @left_short(broken, donor)
  if donor == broken or short.any(utility => vital.has(utility)) { return none }
  reserves = vital
    .filter(utility => @gives(donor, utility) > 0)
    .map(utility => @percent_left(utility, [broken, donor]))
  lost = short.sum(utility => @points[Int(utility)])
  if reserves.min() is some(least) { [2, -least, lost] } else { [1, lost] }
}

// Lists every spare that fits, whether or not it may be taken.
fn World.fitting(self, part: Part) -> List<(Place, Part)> {
  Place.all.flat_map(place => Part.all.map(spare => (place, spare))).filter(((place, spare)) => {
    (spare == part or @can_replace[Int(spare)][Int(part)]) and @has(place, spare) > 0
  })
}

fn World.sources(self, broken: Place, part: Part) -> List<(Place, Part)> {
  @fitting(part)
    .filter(((place, _)) => @harm(broken, place) is not none)
    .sorted_by(
      ((place, spare)) => (@harm(broken, place) else panic("it was filtered"), spare != part)
    )
}

fn World.carded(self) -> List<Place> {
  machines.filter(machine => vital.any(utility => @gives(machine, utility) > 0))
}

fn World.parts_of(self, place: Place) -> List<Part> {
  Part.all.filter(part => @has(place, part) > 0)
}

fn World.relying(self, place: Place, spare: Part) -> List<Place> {
  @carded()
    .filter(broken => @parts_of(broken).any(part => @sources(broken, part).has((place, spare))))
}

fn World.stock_and_mark(self, place: Place, spare: Part) -> Text {
  cards = @relying(place, spare).size
  "{@has(place, spare)}" + if cards >= 2 { " [SHARED by {cards} cards]" } else { "" }
}

// Returns the words after the marker, in lines of at most 78 columns.
fn lines(marker: Str, words: Str) -> Text {
  var done = "", row = copy marker
  for word in words.words() {
    if row.size == marker.size {
      row.add(word)
    } else if row.size + 1 + word.size <= 78 {
      row.add(" {word}")
    } else {
      done.add("{row}\n")
      row = " ".repeat(marker.size) + word
    }
  }

  "{done}{row}\n"
}

fn banner(title: Str) -> Text {
  "{"=".repeat(78)}\n{lines("", title)}Edition 1\n{"=".repeat(78)}\n"
}

fn label(place: Place) -> Text {
  if location(place) is some(where_it_is) { "{place.name} ({where_it_is})" } else { place.name }
}

fn World.balance(self, utility: Utility, stopped: [Place]) -> Text {
  "{utility.name} has {@left(utility, stopped)}{unit(utility)} and needs {@needs[Int(utility)]}"
}

fn World.cost_line(self, broken: Place, donor: Place) -> Text {
  var effects = List<Text>()
  for utility in @supplied_by(donor) {
    points = @points[Int(utility)]
    if vital.has(utility) {
      effects.push("uses up a vital reserve, after which {@balance(utility, [broken, donor])}")
    } else if @left_short(broken, donor).has(utility) {
      effects.push(
        "{utility.name} falls short ({points} point{if points == 1 { "" } else { "s" }})"
      )
    }
  }

  if effects.is_empty() { "Cost: no service falls short" } else { "Cost: {effects.join("; ")}" }
}

fn World.withheld_lines(self, margin: Str, broken: Place, part: Part) -> Text {
  var withheld = List<Text>()
  for donor in machines {
    reasons = @left_short(broken, donor).filter(each => vital.has(each)).map(each => each.name)
    has_spare = @fitting(part).any(((place, _)) => place == donor)
    if donor != broken and has_spare and not reasons.is_empty() {
      withheld.push("{donor.name} (needed for {reasons.join(" and ")})")
    }
  }

  if withheld.is_empty() { "" } else { lines(margin, "Do not take from: {withheld.join(", ")}") }
}

fn World.card(self, broken: Place) -> Text {
  var text = banner("REPAIR CARD: {label(broken)}")
  for utility in @supplied_by(broken).filter(each => vital.has(each)) {
    text.add("Without this machine, {@balance(utility, [broken])}.\n")
  }

  text.add("Use the first source that still has the part. Borrow from only one machine,\n")
  text.add("and read its tag first: this card assumes that all the others are running.\n")
  for part in @parts_of(broken) {
    text.add("\n" + lines("", "{part.name} - fitted: {@has(broken, part)}"))
    for at, (place, spare) in @sources(broken, part) {
      action = if machines.has(place) { "Borrow" } else { "Shelf" }
      marker = "  {at + 1}. "
      margin = " ".repeat(marker.size)
      text.add(lines(marker, "{action}: {label(place)} has {@stock_and_mark(place, spare)}"))
      if spare != part { text.add("{margin}Substitute: {spare.name}\n") }
      if machines.has(place) { text.add(lines(margin, @cost_line(broken, place))) }
    }

    if @sources(broken, part).is_empty() { text.add("  NO FALLBACK\n") }
    text.add(@withheld_lines("  ", broken, part))
  }

  text
}

// Lists a place's spares that at least this many cards rely on.
fn World.spare_lines(self, place: Place, fewest_cards: Int) -> Text {
  var text = ""
  for spare in Part.all.filter(each => @relying(place, each).size >= fewest_cards) {
    text.add(lines("  ", "{spare.name}: {@stock_and_mark(place, spare)}"))
    text.add("    For: {@relying(place, spare).map(machine => machine.name).join(", ")}\n")
  }

  text
}

fn World.shared_stock(self) -> List<Text> {
  var text = ""
  for shelf in Place.all.filter(place => not machines.has(place)) {
    spares = @spare_lines(shelf, 2)
    if not spares.is_empty() { text.add("\n{label(shelf)}\n{spares}") }
  }

  advice = "Using one of these for one machine leaves fewer for the others.\n"
  if text.is_empty() { [] } else { [banner("SHARED SHELF STOCK") + advice + text] }
}

fn World.tag(self, donor: Place) -> Text? {
  spares = @spare_lines(donor, 1)
  if spares.is_empty() { return none }
  var text = banner("DONOR TAG: {label(donor)}")
  for utility in @supplied_by(donor) {
    if not vital.has(utility) {
      text.add("Without this machine, {@balance(utility, [donor])}.\n")
      continue
    }

    need = "{@needs[Int(utility)]}{unit(utility)}"
    text.add("{utility.name} is VITAL. Stop this machine only if {need} is still coming from:\n")
    for other in machines.filter(each => each != donor and @gives(each, utility) > 0) {
      text.add("  [ ] {other.name}: {@gives(other, utility)}{unit(utility)}\n")
    }
  }

  text.add("It may give up these parts, but only for the machines named:\n\n{spares}\n")
  text.add("Part taken: {"_".repeat(26)} For: {"_".repeat(26)}\n")
  text.add("By: {"_".repeat(34)} Date: {"_".repeat(25)}\n")
  text
}

fn World.no_fallback(self) -> Text {
  var text = ""
  for broken in @carded() {
    parts = @parts_of(broken).filter(part => @sources(broken, part).is_empty())
    if not parts.is_empty() { text.add("\n{label(broken)}\n") }
    for part in parts {
      text.add(lines("  ", "{part.name} - fitted: {@has(broken, part)}"))
      text.add(@withheld_lines("    ", broken, part))
    }
  }

  banner("PARTS WITH NO FALLBACK")
    + if text.is_empty() {
      "None. Every listed part of every vital machine has a source.\n"
    } else {
      "No shelf has these parts or a substitute, and no machine can spare one.\n{text}"
    }
}

test "the printed papers agree with the model" (world: World) {
  station = reading.parse(world.file())
  papers = Paperwork(station, "1")
  expect papers.card_pages().map(page => page.text)
    == world.carded().map(machine => world.card(machine)) + world.shared_stock()
  expect papers.tag_pages().map(page => page.text) == machines.filter_map(donor => world.tag(donor))
  expect papers.no_fallback_page().text == world.no_fallback()
}
