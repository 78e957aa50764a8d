// Compares every character of the printed papers with a slow, plain model, on small generated
// stations. The model uses none of the program's code.
import ./paperwork { Paperwork }
import ./reading

type Part = belt | nut | seal
type Utility = water | laundry | power | sauna

// Each of these holds the next, and may hold the one after that too.
type Assembly = motor | head | shaft

// Both shelves come after machines, so that the file's order can't be what puts them first on a
// card. One comes before machines too, so that a machine's number isn't its number among machines.
type Place = m1 | m2 | m3 | hut | m4 | m5 | store

type Amount = Int where 0 <= it <= 2
type Few = Int where 1 <= it <= 3
type Points = Int where 0 <= it <= 3

// These are few, so that some parts still have no source. One may repeat an earlier one's line.
type Fittings = List<(Place, Assembly, Few)> where it.size <= 6

data World {
  needs: [Few; 4],
  points: [Points; 4],
  supplies: [[Amount; 4]; 7],
  loose_parts: [[Amount; 3]; 7],
  fittings: Fittings,
  heads_per_motor: Few,
  shafts_per_motor: Amount,
  shafts_per_head: Few,
  assembly_parts: [[Amount; 3]; 3],
  can_replace: [[Bool; 3]; 3],
  // The rest change how the file is written, but not what it says.
  heading_order: [u8; 6],
  refers_in_capitals: Bool,
}

const machines: [Place] = [:m1, :m2, :m3, :m4, :m5]
const vital: [Utility] = [:water, :power]

table unit(utility: Utility) -> Str {
  :water => " L per day"
  :sauna => " hours"
  else   => ""
}

table location(place: Place) -> Str? {
  :m2    => "under the floor of the old meteorological observatory"
  :store => "attic"
  else   => none
}

// An assembly can't be empty, so a shaft always has a nut.
fn World.parts_per(self, assembly: Assembly, part: Part) -> Int {
  @assembly_parts[Int(assembly)][Int(part)] + Int(assembly is :shaft and part is :nut)
}

fn World.copies(self, place: Place, assembly: Assembly) -> Int {
  listed = @fittings.sum(((at, what, count)) => count * Int(at == place and what == assembly))
  listed + match assembly {
    :motor => 0
    :head => @copies(place, :motor) * @heads_per_motor
    :shaft => @copies(place, :motor) * @shafts_per_motor + @copies(place, :head) * @shafts_per_head
  }
}

fn World.loose(self, place: Place, part: Part) -> Int { @loose_parts[Int(place)][Int(part)] }

fn World.has(self, place: Place, part: Part) -> Int {
  @loose(place, part) + Assembly.all.sum(each => @copies(place, each) * @parts_per(each, part))
}

fn World.gives(self, place: Place, utility: Utility) -> Int {
  if machines.has(place) { @supplies[Int(place)][Int(utility)] } else { 0 }
}

fn World.supplied_by(self, place: Place) -> List<Utility> {
  Utility.all.filter(utility => @gives(place, utility) > 0)
}

fn World.reference(self, name: Str) -> Text {
  if @refers_in_capitals { name.upper_ascii() } else { name }
}

fn World.service_block(self, utility: Utility) -> Text {
  importance = if vital.has(utility) { "vital" } else { "costs {@points[Int(utility)]}" }
  "service {utility.name}\n needs {@needs[Int(utility)]}{unit(utility)}\n {importance}\n"
}

fn World.place_block(self, place: Place) -> Text {
  var text = "{if machines.has(place) { "machine" } else { "shelf" }} {place.name}\n"
  if location(place) is some(where_it_is) { text.add(" location {where_it_is}\n") }
  for utility in @supplied_by(place) {
    text.add(" supplies {@gives(place, utility)} to {@reference(utility.name)}\n")
  }

  // The store lists even what it has run out of.
  for part in Part.all.filter(each => place is :store or @loose(place, each) > 0) {
    text.add(" {@loose(place, part)} x {part.name}\n")
  }

  for (at, assembly, count) in @fittings {
    if at == place { text.add(" {count} x {@reference(assembly.name)}\n") }
  }

  text
}

fn World.assembly_block(self, assembly: Assembly) -> Text {
  var text = "assembly {assembly.name}\n"
  if assembly is :motor { text.add(" {@heads_per_motor} x head\n") }
  if assembly is :motor and @shafts_per_motor > 0 { text.add(" {@shafts_per_motor} x shaft\n") }
  if assembly is :head { text.add(" {@shafts_per_head} x shaft\n") }
  for part in Part.all.filter(each => @parts_per(assembly, each) > 0) {
    text.add(" {@parts_per(assembly, part)} x {part.name}\n")
  }

  text
}

fn World.substitute_block(self, spare: Part) -> Text {
  replaced = Part.all
    .filter(part => @can_replace[Int(spare)][Int(part)])
    .map(part => " replaces {@reference(part.name)}\n")
  if replaced.is_empty() { "" } else { "substitute {@reference(spare.name)}\n{replaced.join("")}" }
}

fn World.file(self) -> Text {
  groups = [
    Utility.all.map(utility => @service_block(utility)).join(""),
    Place.all.map(place => @place_block(place)).join(""),
    Part.all.map(spare => @substitute_block(spare)).join(""),
    @assembly_block(:motor),
    @assembly_block(:head),
    @assembly_block(:shaft),
  ]
  [0, 1, 2, 3, 4, 5].sorted_by(at => @heading_order[at]).map(at => groups[at]).join("")
}

fn World.left(self, utility: Utility, stopped: [Place]) -> Int {
  machines.filter(machine => not stopped.has(machine)).sum(machine => @gives(machine, utility))
}

fn World.percent_left(self, utility: Utility, stopped: [Place]) -> Int {
  100 * @left(utility, stopped) / @needs[Int(utility)]
}

fn World.left_short(self, broken: Place, donor: Place) -> List<Utility> {
  @supplied_by(donor).filter(utility => @percent_left(utility, [broken, donor]) < 100)
}

// Returns what stopping the donor costs, as a key to sort by, or none if that's not allowed.
fn World.harm(self, broken: Place, donor: Place) -> List<Int>? {
  if not machines.has(donor) { return [0] }
  short = @left_short(broken, donor)
  if donor == broken or short.any(utility => vital.has(utility)) { return none }
  reserves = vital
    .filter(utility => @gives(donor, utility) > 0)
    .map(utility => @percent_left(utility, [broken, donor]))
  lost = short.sum(utility => @points[Int(utility)])
  if reserves.min() is some(least) { [2, -least, lost] } else { [1, lost] }
}

// Lists every spare that fits, whether or not it may be taken.
fn World.fitting(self, part: Part) -> List<(Place, Part)> {
  Place.all.flat_map(place => Part.all.map(spare => (place, spare))).filter(((place, spare)) => {
    (spare == part or @can_replace[Int(spare)][Int(part)]) and @has(place, spare) > 0
  })
}

fn World.sources(self, broken: Place, part: Part) -> List<(Place, Part)> {
  @fitting(part)
    .filter(((place, _)) => @harm(broken, place) is not none)
    .sorted_by(
      ((place, spare)) => (@harm(broken, place) else panic("it was filtered"), spare != part)
    )
}

fn World.carded(self) -> List<Place> {
  machines.filter(machine => vital.any(utility => @gives(machine, utility) > 0))
}

fn World.parts_of(self, place: Place) -> List<Part> {
  Part.all.filter(part => @has(place, part) > 0)
}

fn World.relying(self, place: Place, spare: Part) -> List<Place> {
  @carded()
    .filter(broken => @parts_of(broken).any(part => @sources(broken, part).has((place, spare))))
}

fn World.stock(self, place: Place, part: Part) -> Text {
  total = @has(place, part)
  loose = @loose(place, part)
  if loose == total { return "{total}" }
  var spots: List<Text> = if loose > 0 { ["{loose} in no assembly"] } else { [] }
  for assembly in Assembly.all {
    count = @copies(place, assembly) * @parts_per(assembly, part)
    if count > 0 { spots.push("{count} in {assembly.name}") }
  }

  if spots is [only] { only } else { "{total} ({spots.join(", ")})" }
}

fn World.stock_and_mark(self, place: Place, spare: Part) -> Text {
  cards = @relying(place, spare).size
  @stock(place, spare) + if cards >= 2 { " [SHARED by {cards} cards]" } else { "" }
}

// Returns the words after the marker, in lines of at most 78 columns.
fn lines(marker: Str, words: Str) -> Text {
  var done = "", row = copy marker
  for word in words.words() {
    if row.size == marker.size {
      row.add(word)
    } else if row.size + 1 + word.size <= 78 {
      row.add(" {word}")
    } else {
      done.add("{row}\n")
      row = " ".repeat(marker.size) + word
    }
  }

  "{done}{row}\n"
}

fn banner(title: Str) -> Text {
  "{"=".repeat(78)}\n{lines("", title)}Edition 1\n{"=".repeat(78)}\n"
}

fn label(place: Place) -> Text {
  if location(place) is some(where_it_is) { "{place.name} ({where_it_is})" } else { place.name }
}

fn World.balance(self, utility: Utility, stopped: [Place]) -> Text {
  "{utility.name} has {@left(utility, stopped)}{unit(utility)} and needs {@needs[Int(utility)]}"
}

fn World.cost_line(self, broken: Place, donor: Place) -> Text {
  var effects = List<Text>()
  for utility in @supplied_by(donor) {
    points = @points[Int(utility)]
    if vital.has(utility) {
      effects.push("uses up a vital reserve, after which {@balance(utility, [broken, donor])}")
    } else if @left_short(broken, donor).has(utility) {
      effects.push(
        "{utility.name} falls short ({points} point{if points == 1 { "" } else { "s" }})"
      )
    }
  }

  if effects.is_empty() { "Cost: no service falls short" } else { "Cost: {effects.join("; ")}" }
}

fn World.withheld_lines(self, margin: Str, broken: Place, part: Part) -> Text {
  var withheld = List<Text>()
  for donor in machines {
    reasons = @left_short(broken, donor).filter(each => vital.has(each)).map(each => each.name)
    has_spare = @fitting(part).any(((place, _)) => place == donor)
    if donor != broken and has_spare and not reasons.is_empty() {
      withheld.push("{donor.name} (needed for {reasons.join(" and ")})")
    }
  }

  if withheld.is_empty() { "" } else { lines(margin, "Do not take from: {withheld.join(", ")}") }
}

fn World.card(self, broken: Place) -> Text {
  var text = banner("REPAIR CARD: {label(broken)}")
  for utility in @supplied_by(broken).filter(each => vital.has(each)) {
    text.add("Without this machine, {@balance(utility, [broken])}.\n")
  }

  text.add("Use the first source that still has the part. Borrow from only one machine,\n")
  text.add("and read its tag first: this card assumes that all the others are running.\n")
  for part in @parts_of(broken) {
    text.add("\n" + lines("", "{part.name} - fitted: {@stock(broken, part)}"))
    for at, (place, spare) in @sources(broken, part) {
      action = if machines.has(place) { "Borrow" } else { "Shelf" }
      marker = "  {at + 1}. "
      margin = " ".repeat(marker.size)
      text.add(lines(marker, "{action}: {label(place)} has {@stock_and_mark(place, spare)}"))
      if spare != part { text.add("{margin}Substitute: {spare.name}\n") }
      if machines.has(place) { text.add(lines(margin, @cost_line(broken, place))) }
    }

    if @sources(broken, part).is_empty() { text.add("  NO FALLBACK\n") }
    text.add(@withheld_lines("  ", broken, part))
  }

  text
}

// Lists a place's spares that at least this many cards rely on.
fn World.spare_lines(self, place: Place, fewest_cards: Int) -> Text {
  var text = ""
  for spare in Part.all.filter(each => @relying(place, each).size >= fewest_cards) {
    text.add(lines("  ", "{spare.name}: {@stock_and_mark(place, spare)}"))
    text.add("    For: {@relying(place, spare).map(machine => machine.name).join(", ")}\n")
  }

  text
}

fn World.shared_stock(self) -> List<Text> {
  var text = ""
  for shelf in Place.all.filter(place => not machines.has(place)) {
    spares = @spare_lines(shelf, 2)
    if not spares.is_empty() { text.add("\n{label(shelf)}\n{spares}") }
  }

  advice = "Using one of these for one machine leaves fewer for the others.\n"
  if text.is_empty() { [] } else { [banner("SHARED SHELF STOCK") + advice + text] }
}

fn World.tag(self, donor: Place) -> Text? {
  spares = @spare_lines(donor, 1)
  if spares.is_empty() { return none }
  var text = banner("DONOR TAG: {label(donor)}")
  for utility in @supplied_by(donor) {
    if not vital.has(utility) {
      text.add("Without this machine, {@balance(utility, [donor])}.\n")
      continue
    }

    need = "{@needs[Int(utility)]}{unit(utility)}"
    text.add("{utility.name} is VITAL. Stop this machine only if {need} is still coming from:\n")
    for other in machines.filter(each => each != donor and @gives(each, utility) > 0) {
      text.add("  [ ] {other.name}: {@gives(other, utility)}{unit(utility)}\n")
    }
  }

  text.add("It may give up these parts, but only for the machines named:\n\n{spares}\n")
  text.add("Part taken: {"_".repeat(26)} For: {"_".repeat(26)}\n")
  text.add("By: {"_".repeat(34)} Date: {"_".repeat(25)}\n")
  text
}

fn World.no_fallback(self) -> Text {
  var text = ""
  for broken in @carded() {
    parts = @parts_of(broken).filter(part => @sources(broken, part).is_empty())
    if not parts.is_empty() { text.add("\n{label(broken)}\n") }
    for part in parts {
      text.add(lines("  ", "{part.name} - fitted: {@stock(broken, part)}"))
      text.add(@withheld_lines("    ", broken, part))
    }
  }

  banner("PARTS WITH NO FALLBACK")
    + if text.is_empty() {
      "None. Every listed part of every vital machine has a source.\n"
    } else {
      "No shelf has these parts or a substitute, and no machine can spare one.\n{text}"
    }
}

test "the printed papers agree with the model" (world: World) {
  station = reading.parse(world.file())
  papers = Paperwork(station, "1")
  expect papers.card_pages().map(page => page.text)
    == world.carded().map(machine => world.card(machine)) + world.shared_stock()
  expect papers.tag_pages().map(page => page.text) == machines.filter_map(donor => world.tag(donor))
  expect papers.no_fallback_page().text == world.no_fallback()
}
