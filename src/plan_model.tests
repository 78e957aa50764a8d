// Compares every character of a printed plan with a slow, plain model, which tries every set of
// donors. The model uses none of the program's code.
import random
import ./jobs
import ./plan_page
import ./planning
import ./reading

const parts: [Str] = ["belt", "hose", "nut", "seal"]
const every_part: [Int] = [0, 1, 2, 3]
const every_machine: [Int] = [0, 1, 2, 4, 5, 6, 7, 8]

data Utility { name: Text, is_vital: Bool, needs: Int, points: Int }
data Place { name: Text, is_shelf: Bool, supplies: List<Int>, has: List<Int> }
data Listing { place: Int, is_repair: Bool, counts: List<Int>, named: Int? = none }

// `replacements` has each spare with a part that it replaces, in the order of the file.
data World {
  utilities: List<Utility>,
  places: List<Place>,
  replacements: List<(Int, Int)>,
  listings: List<Listing>,
}

fn maybe_few(edit rng: random.Rng, chance: F64, most: Int) -> Int {
  if rng.chance(chance) { rng.between(1, most) } else { 0 }
}

// Worlds are drawn from a seed, since few generated values have several donors that compete.
fn World.new(seed: u64) -> World {
  var rng = random.new(seed)
  utilities = List.filled_by(4, at => {
    Utility { name: "u{at}", is_vital: at % 2 == 0, needs: rng.between(1, 2), points: rng.below(3) }
  })

  vital_chance = 0.2 + rng.float() * 0.6
  var places = List.filled_by(10, at => {
    is_shelf = at is 3 | 9
    supplies = utilities.map(utility => {
      chance = if is_shelf { 0.0 } else if utility.is_vital { vital_chance } else { 0.3 }
      maybe_few(edit rng, chance, 3)
    })

    has = every_part.map(_ => maybe_few(edit rng, if is_shelf { 0.2 } else { 0.4 }, 2))
    Place { name: "p{at}", is_shelf, supplies, has }
  })

  var listings = List<Listing>()
  for at, place in rng.sample(every_machine, rng.between(1, 3)) {
    is_repair = at == 0 or rng.chance(0.6)
    var counts = places[place].has.map(count => rng.below(count + 1))
    if is_repair {
      counts = every_part.map(_ => maybe_few(edit rng, 0.5, 4))
      counts[rng.below(4)] += 1
      for part in every_part { places[place].has[part] += counts[part] }
      places[place].supplies[2 * rng.below(2)] += 1
    }

    listings.insert(rng.below(at + 1), Listing { place, is_repair, counts })
  }

  replacements = List.filled_by(rng.below(7), _ => (rng.below(4), rng.below(4)))
  World { utilities, places, replacements, listings }
}

// Returns the same world, with most of its repairs naming a machine that isn't out of action.
fn World.with_named_donors(self, seed: u64) -> World {
  var rng = random.new(~seed)
  running = every_machine.filter(place => not @listings.any(each => each.place == place))
  listings = @listings.map(each => {
    Listing {
      ..each,
      named: if each.is_repair and rng.chance(0.8) { rng.choice(running) } else { none },
    }
  })

  World { ..self, listings }
}

// The last part is listed first, so that a file's order isn't the card's.
fn part_lines(counts: [Int]) -> Text {
  listed = every_part.reversed().filter(part => counts[part] > 0)
  listed.map(part => " {counts[part]} x {parts[part]}\n").join("")
}

fn World.station_file(self) -> Text {
  var text = ""
  for utility in @utilities {
    importance = if utility.is_vital { "vital" } else { "costs {utility.points}" }
    text.add("service {utility.name}\n needs {utility.needs}\n {importance}\n")
  }

  for place in @places {
    text.add("{if place.is_shelf { "shelf" } else { "machine" }} {place.name}\n")
    text.add(part_lines(place.has))
    for at, amount in place.supplies {
      if amount > 0 { text.add(" supplies {amount} to u{at}\n") }
    }
  }

  for (spare, part) in @replacements {
    text.add("substitute {parts[spare]}\n replaces {parts[part]}\n")
  }

  text
}

fn World.jobs_file(self) -> Text {
  @listings
    .map(each => {
      heading = "{if each.is_repair { "repair" } else { "down" }} p{each.place}\n"
      borrow = each.named.map(place => " borrow from p{place}\n") else ""
      heading + borrow + part_lines(each.counts)
    })
    .join("")
}

fn subsets(items: [Int]) -> List<List<Int>> {
  var all: List<List<Int>> = [[]]
  for item in items { all.append(all.map(subset => subset + [item])) }
  all
}

// The station partway through a plan. `left` has what may still be taken from each place.
data Day { world: World, stopped: List<Int>, left: List<List<Int>> }

fn Day.places(self) -> List<Int> { List.filled_by(@left.size, at => at) }

fn Day.fitting(self, part: Int) -> List<Int> {
  var spares: List<Int> = [part]
  for (spare, replaced) in @world.replacements {
    if replaced == part { spares.push_unique(spare) }
  }

  spares
}

fn Day.supply(self, utility: Int, donors: [Int]) -> Int {
  running = @places().filter(place => not @stopped.has(place) and not donors.has(place))
  running.sum(place => @world.places[place].supplies[utility])
}

fn Day.supplied_by(self, machines: [Int]) -> List<Int> {
  [0, 1, 2, 3].filter(utility => machines.any(at => @world.places[at].supplies[utility] > 0))
}

fn Day.vitals_of(self, machines: [Int]) -> List<Int> {
  @supplied_by(machines).filter(utility => @world.utilities[utility].is_vital)
}

fn Day.is_short(self, utility: Int, donors: [Int]) -> Bool {
  @supply(utility, donors) < @world.utilities[utility].needs
}

fn Day.cost(self, donor: Int) -> List<Int> {
  short = @supplied_by([donor]).filter(utility => @is_short(utility, [donor]))
  points = short.sum(utility => @world.utilities[utility].points)
  percents = @vitals_of([donor]).map(at => 100 * @supply(at, [donor]) / @world.utilities[at].needs)
  if percents.min() is some(least) { [3, -least, points] } else { [2, 0, points] }
}

fn Day.usable(self) -> List<Int> {
  @places().filter(place => @world.places[place].is_shelf or @stopped.has(place))
}

fn Day.stock(self, sources: [Int], wanted_parts: [Int]) -> Int {
  spares = every_part.filter(spare => wanted_parts.any(part => @fitting(part).has(spare)))
  sources.sum(place => spares.sum(spare => @left[place][spare]))
}

// By Hall's theorem, it can if each group of parts has enough spares that fit one of them.
fn Day.can_finish(self, sources: [Int], wanted: [Int]) -> Bool {
  subsets(every_part).all(group => @stock(sources, group) >= group.sum(part => wanted[part]))
}

// A set with a lower key is better. A list is less than a longer one that starts with it.
fn Day.key(self, donors: [Int], wanted: [Int]) -> (Int, List<List<Int>>) {
  ranks = donors.map(donor => {
    has_part = every_part.any(part => wanted[part] > 0 and @left[donor][part] > 0)
    @cost(donor) + [Int(not has_part), donor]
  })

  (donors.count(donor => not @vitals_of([donor]).is_empty()), ranks.sorted().reversed())
}

fn names(places: [Int]) -> Text { places.sorted().map(place => "p{place}").join(", ") }

// A named machine has to be counted as stopped already.
fn Day.take_parts(edit self, named: Int?, donors: [Int], wanted: [Int]) -> Text {
  sources = (@usable() + donors).sorted()
  var text = "", lacking = copy wanted
  for part in every_part.filter(each => wanted[each] > 0) {
    text.add("  {parts[part]} - wanted: {wanted[part]}\n")
    offers = sources
      .flat_map(place => @fitting(part).map(spare => (place, spare)))
      .sorted_by(((place, spare)) => {
        tier: List<Int> = if donors.has(place) { @cost(place) } else { [Int(@stopped.has(place))] }
        (tier, place == named, spare != part)
      })

    for (place, spare) in offers {
      var count = min(lacking[part], @left[place][spare])
      lacking[part] -= count
      @left[place][spare] -= count
      while not @can_finish(sources, lacking) {
        count -= 1
        lacking[part] += 1
        @left[place][spare] += 1
      }

      if count == 0 { continue }
      action = if @world.places[place].is_shelf { "Shelf" } else { "Borrow" }
      text.add("    {action}: take {count} from p{place}\n")
      if spare != part { text.add("      Substitute: {parts[spare]}\n") }
    }
  }

  text
}

fn Day.is_safe(self, donors: [Int]) -> Bool {
  not @vitals_of(donors).any(utility => @is_short(utility, donors))
}

fn Day.safe_sets(self) -> List<List<Int>> {
  usable = @usable()
  subsets(@places().filter(place => not usable.has(place))).filter(set => @is_safe(set))
}

fn Day.best_set(self, sets: [List<Int>], wanted: [Int]) -> List<Int>? {
  usable = @usable()
  finishing = sets.filter(set => @can_finish(usable + set, wanted))
  finishing.min_by(set => @key(set, wanted))
}

// Returns none if naming this machine changes nothing.
fn Day.repair_with(edit self, named: Int, wanted: [Int]) -> Text? {
  if @can_finish(@usable(), wanted) or @stopped.has(named) { return none }
  others = @safe_sets().filter(set => set.has(named)).map(set => set.filter(at => at != named))
  var day = Day { ..self, stopped: @stopped + [named] }
  further = try day.best_set(others, wanted)
  taken = day.take_parts(named, further, wanted)
  if day.left[named] == @left[named] { return none }
  donors = further + [named]
  @left = day.left
  @stopped.extend(donors)
  "  Stop: {names(donors)}\n{taken}"
}

fn Day.repair(edit self, named: Int?, wanted: [Int]) -> Text {
  if named is some(place) and @repair_with(place, wanted) is some(text) { return text }
  usable = @usable()
  safe = @safe_sets()
  donors = @best_set(safe, wanted) else {
    lines = every_part.filter(part => wanted[part] > 0).map(part => {
      most = safe.map(set => @stock(usable + set, [part])).max() else panic("[] is safe")
      "  {parts[part]} - wanted: {wanted[part]}, to be had: {min(most, wanted[part])}\n"
    })

    return "  CANNOT BE FINISHED. Take nothing for it.\n{lines.join("")}"
  }

  taken = @take_parts(none, donors, wanted)
  @stopped.extend(donors)
  if donors.is_empty() { taken } else { "  Stop: {names(donors)}\n{taken}" }
}

// This is for the day's end, when every repair has been planned.
fn Day.do_not_stop(self, named: Int?) -> Text {
  place = named else return ""
  short = @vitals_of([place]).filter(utility => @is_short(utility, [place]))
  if @stopped.has(place) or short.is_empty() { return "" }
  "  Do not stop: p{place} (needed for {short.map(utility => "u{utility}").join(" and ")})\n"
}

fn World.plan(self) -> Text {
  var day = Day { world: self, stopped: [], left: @places.map(place => place.has) }
  for each in @listings {
    day.stopped.push(each.place)
    for part, edit count in day.left[each.place] {
      count = if each.is_repair { 0 } else { count - each.counts[part] }
    }
  }

  var text = "{"=".repeat(78)}\nREPAIR PLAN\nEdition 1\n{"=".repeat(78)}\n"
  text.add("Out of action: {names(day.stopped)}\n")
  repairs = @listings.filter(each => each.is_repair)
  outcomes = repairs.map(each => day.repair(each.named, each.counts))
  for at, each in repairs {
    text.add("\nRepair p{each.place}\n{day.do_not_stop(each.named)}{outcomes[at]}")
  }

  text.add("\nWith all these machines stopped:\n")
  for at in day.supplied_by(day.stopped) {
    utility = @utilities[at]
    text.add("  {utility.name} has {day.supply(at, [])} and needs {utility.needs}")
    if day.is_short(at, []) {
      text.add(if utility.is_vital { " - VITAL AND SHORT" } else { " - short" })
    }

    text.add("\n")
  }

  text
}

fn World.printed(self) -> Text {
  station = reading.parse(@station_file())
  listed = jobs.parse(@jobs_file(), station).jobs
  plan_page.write(station, "1", listed, planning.make_plan(station, listed)).text
}

test "the printed plan agrees with the model" (seed: u64) {
  world = World(seed)
  expect world.printed() == world.plan()
}

test "it agrees on a fixed run of worlds, which has every sort of plan" {
  set_time_limit(120s)
  var plans = List<Text>()
  for seed in 0..1500 {
    world = World(u64(seed))
    plan = world.plan()
    expect world.printed() == plan
    plans.push(plan)
  }

  for words in ["CANNOT", "Substitute", "Shelf", "VITAL AND SHORT", " - short"] {
    expect plans.count(plan => plan.contains(words)) >= 100
  }

  expect plans.count(plan => plan.count("Stop:") >= 2) >= 50
  expect plans.count(plan => plan.lines().any(line => line.count(", p") >= 3)) >= 50
}

test "the printed plan agrees with the model when donors are named" (seed: u64) {
  world = World(seed).with_named_donors(seed)
  expect world.printed() == world.plan()
}

// This looks only at the page, and doesn't use the model's plan.
test "a machine is under Stop only if that repair takes a part from it" (seed: u64) {
  for repair in World(seed).with_named_donors(seed).printed().split_text("\nRepair ") {
    for line in repair.lines() {
      stops = line.strip_prefix("  Stop: ") else continue
      for name in stops.split_text(", ") { expect repair.contains(" from {name}\n") }
    }
  }
}

// Returns the lines that the page has under the heading of this machine's repair.
fn lines_under(page: Str, place: Int) -> List<Text> {
  (_, some(rest)) = page.cut_text("\nRepair p{place}\n") else panic("every repair is answered")
  rest.cut_text("\n\n").0.lines().map(line => "{line}")
}

// Leaves just what's stopped and taken, and what comes of that.
fn without_cautions(page: Str) -> Text {
  page.lines().filter(line => not line.starts_with("  Do not stop: ")).join("\n")
}

// This compares the program's own pages, so it can't share a mistake with the model.
test "a borrow from line changes what's stopped or taken only if its machine gives a part" {
  set_time_limit(120s)
  var unused = 0
  for seed in 0..1500 {
    world = World(u64(seed)).with_named_donors(u64(seed))
    page = world.printed()
    for at, each in world.listings {
      named = each.named else continue
      if lines_under(page, each.place).any(line => line.ends_with(" from p{named}")) { continue }
      var without = copy world
      without.listings[at].named = none
      expect without_cautions(page) == without_cautions(without.printed())
      unused += 1
    }
  }

  expect unused >= 1000
}

test "it agrees on a fixed run of worlds with named donors, where naming often matters" {
  set_time_limit(120s)
  var changed = 0, cautioned = 0, cautioned_for_both = 0
  for seed in 0..1500 {
    unnamed = World(u64(seed))
    world = unnamed.with_named_donors(u64(seed))
    plan = world.plan()
    expect world.printed() == plan
    if without_cautions(plan) != without_cautions(unnamed.printed()) { changed += 1 }
    cautioned += plan.count("Do not stop")
    cautioned_for_both += plan.count("needed for u0 and u2")
  }

  expect changed >= 200
  expect cautioned >= 100 and cautioned_for_both >= 10
}
