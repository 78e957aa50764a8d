// Works out each vital machine's card: where every part can be found, cheapest first.
import ./borrowing { Cost }
import ./station { HolderId, Station, shortfall }
import ./substitutes { acceptable_spares, fits }

// A part in one place. `spare` is the part that's wanted, or a substitute for it.
pub data Source { holder: HolderId, spare: Text, cost: Cost }

pub data Entry {
  part: Text,
  sources: List<Source>,
  // These machines have the part or a substitute, but can't be spared.
  withheld: List<HolderId>,
}

pub data Card { machine: HolderId, entries: List<Entry> }

spec fn may_take_from(station: Station, broken: HolderId, holder: HolderId) -> Bool {
  holder != broken
    and (station.holders[holder].kind is :shelf
      or borrowing.can_be_spared(station, [broken], holder))
}

spec fn is_real_cost(station: Station, broken: HolderId, holder: HolderId, cost: Cost) -> Bool {
  match station.holders[holder].kind {
    :shelf => cost is :shelf
    :machine => cost is not :shelf and borrowing.is_donor_cost(station, [broken], holder, cost)
  }
}

// Every source has a spare that fits, is a shelf or another machine that can be spared, and carries
// what taking from it would cost.
spec fn has_only_usable_sources(station: Station, broken: HolderId, entry: Entry) -> Bool {
  every source in entry.sources {
    Int(source.holder) < station.holders.size
      and station.holders[source.holder].parts.has(source.spare)
      and fits(station, source.spare, entry.part)
      and may_take_from(station, broken, source.holder)
      and is_real_cost(station, broken, source.holder, source.cost)
  }
}

pub spec fn is_listed(sources: [Source], holder: HolderId, spare: Str) -> Bool {
  any source in sources { source.holder == holder and source.spare == spare }
}

spec fn has_every_usable_source(station: Station, broken: HolderId, entry: Entry) -> Bool {
  every holder: HolderId {
    every spare: Text {
      if Int(holder) < station.holders.size
          and station.holders[holder].parts.has(spare)
          and fits(station, spare, entry.part)
          and may_take_from(station, broken, holder) {
        is_listed(entry.sources, holder, spare)
      }
    }
  }
}

spec fn must_be_withheld(station: Station, broken: HolderId, holder: HolderId, part: Str) -> Bool {
  Int(holder) < station.holders.size
    and holder != broken
    and not may_take_from(station, broken, holder)
    and any spare, _ in station.holders[holder].parts { fits(station, spare, part) }
}

spec fn withholds_just_the_needed(station: Station, broken: HolderId, entry: Entry) -> Bool {
  every holder: HolderId {
    entry.withheld.has(holder) == must_be_withheld(station, broken, holder, entry.part)
  }
}

// At the same cost, the part itself comes before a substitute.
spec fn may_come_before(first: Source, second: Source, part: Str) -> Bool {
  borrowing.is_cheaper(first.cost, second.cost)
    or (first.cost == second.cost and (first.spare == part or second.spare != part))
}

spec fn is_cheapest_first(entry: Entry) -> Bool {
  every later in 0..entry.sources.size {
    every earlier in 0..later {
      may_come_before(entry.sources[earlier], entry.sources[later], entry.part)
        and if entry.sources[later].cost is :shelf { entry.sources[earlier].cost is :shelf }
    }
  }
}

// The card has just the parts of its machine, each with just the usable sources, in order.
spec fn is_right(station: Station, card: Card) -> Bool {
  Int(card.machine) < station.holders.size
    and every part, _ in station.holders[card.machine].parts {
      any entry in card.entries { entry.part == part }
    }
    and every entry in card.entries {
      station.holders[card.machine].parts.has(entry.part)
        and has_only_usable_sources(station, card.machine, entry)
        and has_every_usable_source(station, card.machine, entry)
        and is_cheapest_first(entry)
        and withholds_just_the_needed(station, card.machine, entry)
    }
}

// This is the harm that must never happen, and is written without the rule that picks the donors.
// Stopping the donor adds to no vital service's shortfall, either during the repair or after it.
spec fn does_no_harm(station: Station, broken: HolderId, donor: HolderId) -> Bool {
  every service in station.services {
    if service.importance is :vital {
      shortfall(service, [broken, donor]) == shortfall(service, [broken])
        and shortfall(service, [donor]) == shortfall(service, [])
    }
  }
}

// Just the holders that may be taken from have a cost, and it's their real one.
spec fn are_costs_for(station: Station, broken: HolderId, costs: [Cost?]) -> Bool {
  costs.size == station.holders.size and every holder: HolderId {
    if Int(holder) < costs.size {
      (costs[Int(holder)] is not none) == may_take_from(station, broken, holder)
        and if costs[Int(holder)] is some(cost) { is_real_cost(station, broken, holder, cost) }
    }
  }
}

// Returns none for the broken machine itself, and for one that can't be spared.
fn cost_of_taking(station: Station, broken: HolderId, holder: HolderId) -> Cost? {
  if holder == broken { return none }
  match station.holders[holder].kind {
    :shelf => :shelf
    :machine => borrowing.borrowing_cost(station, [broken], holder)
  }
}

// `costs` has the cost of taking from each of the station's holders.
fn make_entry(station: Station, broken: HolderId, costs: [Cost?], part: Str) -> Entry {
  proved require are_costs_for(station, broken, costs)
  claim result.part == part
  claim has_only_usable_sources(station, broken, result)
  claim has_every_usable_source(station, broken, result)
  claim is_cheapest_first(result)
  claim withholds_just_the_needed(station, broken, result)

  spares = acceptable_spares(station, part)
  var sources = List<Source>(), withheld = List<HolderId>()
  for id: HolderId, holder in station.holders {
    invariant every done: HolderId {
      withheld.has(done) == (Int(done) < Int(id) and must_be_withheld(station, broken, done, part))
    }

    spec withheld_before = withheld
    for at, spare in spares {
      invariant every done in spares[..at] {
        if holder.parts.has(done) and costs[Int(id)] is not none { is_listed(sources, id, done) }
      }

      invariant withheld
        == if id != broken
            and costs[Int(id)] is none
            and any done in spares[..at] { holder.parts.has(done) } {
              withheld_before + [id]
            } else {
              withheld_before
            }

      if not holder.parts.has(spare) { continue }
      if costs[Int(id)] is some(cost) {
        sources.push(Source { holder: id, spare, cost })
      } else if id != broken and withheld.last() != id {
        withheld.push(id)
      }
    }
  }

  // At the same cost, the part itself comes before a substitute, and then the file's order holds.
  sources.sort_by(source => (source.cost.rank(), source.spare != part))
  Entry { part, sources, withheld }
}

fn make_card(station: Station, machine: HolderId) -> Card {
  proved require Int(machine) < station.holders.size
  claim result.machine == machine and is_right(station, result)

  var costs = List<Cost?>()
  for holder: HolderId, _ in station.holders {
    costs.push(cost_of_taking(station, machine, holder))
  }

  parts = station.holders[machine].part_names()
  Card { machine, entries: parts.map(part => make_entry(station, machine, costs, part)) }
}

pub fn make_cards(station: Station) -> List<Card> {
  claim every card in result { is_right(station, card) }
  claim result.all_distinct(card => card.machine)
  claim every card in result {
    every entry in card.entries {
      every source in entry.sources {
        source.cost is :shelf or does_no_harm(station, card.machine, source.holder)
      }
    }
  }

  claim every machine: HolderId {
    if Int(machine) < station.holders.size {
      station.is_vital(machine) == any card in result { card.machine == machine }
    }
  }

  var cards = List<Card>()
  for machine: HolderId, _ in station.holders {
    invariant every card in cards { Int(card.machine) < Int(machine) }

    if station.is_vital(machine) { cards.push(make_card(station, machine)) }
  }

  cards
}

proof fn sparing_does_no_harm(station: Station, broken: HolderId, donor: HolderId) {
  about does_no_harm
  claim if borrowing.can_be_spared(station, [broken], donor) {
    does_no_harm(station, broken, donor)
  }
}
