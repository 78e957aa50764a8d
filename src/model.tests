// Compares the printed papers with a slow, plain model, on small generated stations. The model uses
// none of the program's code.
import ./page
import ./paperwork { Paperwork }
import ./reading

type Part = belt | nut | seal
type Utility = water | power | laundry | sauna

// The shelves come last in the file, so that its order can't be what puts them first on a card.
type Place = m1 | m2 | m3 | m4 | m5 | store | hut

type Amount = Int where 0 <= it <= 2
type Need = Int where 1 <= it <= 3

data World {
  needs: [Need; 4],
  supplies: [[Amount; 4]; 5],
  stock: [[Amount; 3]; 7],
  can_replace: [[Bool; 3]; 3],
}

const machines: [Place] = [:m1, :m2, :m3, :m4, :m5]
const vital: [Utility] = [:water, :power]

table points(utility: Utility) -> Int {
  :laundry => 3
  :sauna   => 2
  else     => 0
}

fn World.has(self, place: Place, part: Part) -> Int { @stock[Int(place)][Int(part)] }

fn World.gives(self, place: Place, utility: Utility) -> Int {
  if machines.has(place) { @supplies[Int(place)][Int(utility)] } else { 0 }
}

fn World.file(self) -> Text {
  var text = ""
  for utility in Utility.all {
    text.add("service {utility.name}\n needs {@needs[Int(utility)]}\n")
    text.add(if vital.has(utility) { " vital\n" } else { " costs {points(utility)}\n" })
  }

  for place in Place.all {
    text.add("{if machines.has(place) { "machine" } else { "shelf" }} {place.name}\n")
    for utility in Utility.all.filter(each => @gives(place, each) > 0) {
      text.add(" supplies {@gives(place, utility)} to {utility.name}\n")
    }

    for part in Part.all.filter(each => @has(place, each) > 0) {
      text.add(" {@has(place, part)} x {part.name}\n")
    }
  }

  for spare in Part.all {
    for part in Part.all.filter(each => @can_replace[Int(spare)][Int(each)]) {
      text.add("substitute {spare.name}\n replaces {part.name}\n")
    }
  }

  text
}

fn World.percent_left(self, utility: Utility, stopped: [Place]) -> Int {
  running = machines.filter(machine => not stopped.has(machine))
  100 * running.sum(machine => @gives(machine, utility)) / @needs[Int(utility)]
}

// Returns what stopping the donor costs, as a key to sort by, or none if that's not allowed.
fn World.harm(self, broken: Place, donor: Place) -> List<Int>? {
  if not machines.has(donor) { return [0] }
  touched = Utility.all.filter(utility => @gives(donor, utility) > 0)
  short = touched.filter(utility => @percent_left(utility, [broken, donor]) < 100)
  if donor == broken or short.any(utility => vital.has(utility)) { return none }
  reserves =
    touched.filter(each => vital.has(each)).map(each => @percent_left(each, [broken, donor]))
  lost = short.sum(utility => points(utility))
  if reserves.min() is some(least) { [2, -least, lost] } else { [1, lost] }
}

fn World.sources(self, broken: Place, part: Part) -> List<(Place, Part)> {
  Place.all
    .flat_map(place => Part.all.map(spare => (place, spare)))
    .filter(((place, spare)) => {
      fits = spare == part or @can_replace[Int(spare)][Int(part)]
      fits and @has(place, spare) > 0 and @harm(broken, place) is not none
    })
    .sorted_by(
      ((place, spare)) => (@harm(broken, place) else panic("it was filtered"), spare != part)
    )
}

fn World.carded(self) -> List<Place> {
  machines.filter(machine => vital.any(utility => @gives(machine, utility) > 0))
}

fn World.parts_of(self, place: Place) -> List<Part> {
  Part.all.filter(part => @has(place, part) > 0)
}

fn World.relying(self, place: Place, spare: Part) -> List<Place> {
  @carded()
    .filter(broken => @parts_of(broken).any(part => @sources(broken, part).has((place, spare))))
}

fn World.stock_and_mark(self, place: Place, spare: Part) -> Text {
  cards = @relying(place, spare).size
  "{@has(place, spare)}" + if cards >= 2 { " [SHARED by {cards} cards]" } else { "" }
}

fn World.card_lines(self, broken: Place) -> List<Text> {
  var lines: List<Text> = ["REPAIR CARD: {broken.name}"]
  for part in @parts_of(broken) {
    lines.push("{part.name} - fitted: {@has(broken, part)}")
    for at, (place, spare) in @sources(broken, part) {
      action = if machines.has(place) { "Borrow" } else { "Shelf" }
      lines.push("  {at + 1}. {action}: {place.name} has {@stock_and_mark(place, spare)}")
      if spare != part {
        lines.push(" ".repeat("  {at + 1}. ".size) + "Substitute: {spare.name}")
      }
    }

    if @sources(broken, part).is_empty() { lines.push("  NO FALLBACK") }
  }

  lines
}

// Lists a place's spares that at least this many cards rely on, or nothing if there are none.
fn World.spare_lines(self, heading: Str, place: Place, fewest_cards: Int) -> List<Text> {
  spares = Part.all.filter(spare => @relying(place, spare).size >= fewest_cards)
  var lines: List<Text> = if spares.is_empty() { [] } else { [heading] }
  for spare in spares {
    lines.push("  {spare.name}: {@stock_and_mark(place, spare)}")
    lines.push("    For: {@relying(place, spare).map(machine => machine.name).join(", ")}")
  }

  lines
}

fn World.no_fallback_lines(self, broken: Place) -> List<Text> {
  parts = @parts_of(broken).filter(part => @sources(broken, part).is_empty())
  var lines: List<Text> = if parts.is_empty() { [] } else { [broken.name] }
  for part in parts { lines.push("  {part.name} - fitted: {@has(broken, part)}") }
  lines
}

// Keeps the lines that the model predicts, and drops the explanations between them.
fn facts_in(pages: [page.Page]) -> List<Text> {
  marks = [
    "REPAIR CARD:", "DONOR TAG:", "fitted:", "Shelf:", "Borrow:", "Substitute:", "  For:",
    "  NO FALLBACK",
  ]
  page.join(pages).lines().filter_map(line => {
    is_fact = marks.any(mark => line.contains(mark))
      or Place.from_name(line) is not none
      or Part.all.any(part => line.starts_with("  {part.name}: "))
    if is_fact { line } else { none }
  })
}

test "the printed papers agree with the model" (world: World) {
  station = reading.parse(world.file())
  papers = Paperwork(station, "1")
  expect facts_in(papers.card_pages())
    == world.carded().flat_map(machine => world.card_lines(machine))
      + [Place.store, :hut].flat_map(shelf => world.spare_lines(shelf.name, shelf, 2))
  expect facts_in(papers.tag_pages())
    == machines.flat_map(donor => world.spare_lines("DONOR TAG: {donor.name}", donor, 1))
  expect facts_in([papers.no_fallback_page()])
    == world.carded().flat_map(machine => world.no_fallback_lines(machine))
}
