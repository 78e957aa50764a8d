// Works out each vital machine's card: where every part can be found, cheapest first.
import ./borrowing { Cost }
import ./station { HolderId, Station }

// A part in one place. `spare` is the part that's wanted, or a substitute for it.
pub data Source { holder: HolderId, spare: Text, cost: Cost }

pub data Entry {
  part: Text,
  sources: List<Source>,
  // These machines have the part or a substitute, but can't be spared.
  withheld: List<HolderId>,
}

pub data Card { machine: HolderId, entries: List<Entry> }

// Returns the part, and then each of its substitutes once.
fn acceptable_spares(station: Station, part: Str) -> List<Text> {
  var spares: List<Text> = [part]
  for substitution in station.substitutions {
    if substitution.replaces == part { spares.push_unique(substitution.spare) }
  }

  spares
}

// Returns none for the broken machine itself, and for one that can't be spared.
fn cost_of_taking(station: Station, broken: HolderId, holder: HolderId) -> Cost? {
  if holder == broken { return none }
  match station.holders[holder].kind {
    :shelf => :shelf
    :machine => borrowing.borrowing_cost(station, broken, holder)
  }
}

// `costs` has the cost of taking from each of the station's holders.
fn make_entry(station: Station, broken: HolderId, costs: [Cost?], part: Str) -> Entry {
  spares = acceptable_spares(station, part)
  var sources = List<Source>(), withheld = List<HolderId>()
  for id: HolderId, holder in station.holders {
    for spare in spares {
      if not holder.parts.has(spare) { continue }
      if costs[Int(id)] is some(cost) {
        sources.push(Source { holder: id, spare, cost })
      } else if id != broken and withheld.last() != id {
        withheld.push(id)
      }
    }
  }

  // At the same cost, the part itself comes before a substitute, and then the file's order holds.
  sources.sort_by(source => (source.cost.rank(), source.spare != part))
  Entry { part, sources, withheld }
}

fn make_card(station: Station, machine: HolderId) -> Card {
  var costs = List<Cost?>()
  for holder: HolderId, _ in station.holders {
    costs.push(cost_of_taking(station, machine, holder))
  }

  parts = station.holders[machine].part_names()
  Card { machine, entries: parts.map(part => make_entry(station, machine, costs, part)) }
}

pub fn make_cards(station: Station) -> List<Card> {
  var cards = List<Card>()
  for machine: HolderId, _ in station.holders {
    if station.is_vital(machine) { cards.push(make_card(station, machine)) }
  }

  cards
}
