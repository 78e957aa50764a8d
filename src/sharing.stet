// Finds which cards rely on each spare.
import ./cards { Card, Entry, is_listed }
import ./station { HolderId }

// For each part in each place, the machines whose cards list it as a source, in the cards' order.
pub type Reliance { machines: Map<(HolderId, Text), Set<HolderId>> }

// One card's listing of one spare.
type Listing { machine: HolderId, holder: HolderId, spare: Text }

spec fn Reliance.has(self, listing: Listing) -> Bool {
  @machines.get((listing.holder, listing.spare)) is some(machines) and machines.has(listing.machine)
}

spec fn is_in_entries(listing: Listing, entries: [Entry]) -> Bool {
  any entry in entries { is_listed(entry.sources, listing.holder, listing.spare) }
}

spec fn is_on_cards(listing: Listing, cards: [Card]) -> Bool {
  any card in cards {
    card.machine == listing.machine and is_in_entries(listing, card.entries)
  }
}

pub spec fn count_cards_listing(cards: [Card], holder: HolderId, spare: Str) -> Int {
  cards.count(card => any entry in card.entries { is_listed(entry.sources, holder, spare) })
}

pub spec fn Reliance.count(self, holder: HolderId, spare: Str) -> Int {
  @machines.get((holder, spare))?.size else 0
}

// Says whether each spare is relied on by as many machines as there are cards that list it.
pub spec fn Reliance.counts(self, cards: [Card]) -> Bool {
  every holder: HolderId {
    every spare: Text {
      @count(holder, spare) == count_cards_listing(cards, holder, spare)
    }
  }
}

fn Reliance.add_entry(edit self, machine: HolderId, entry: Entry) {
  claim every listing: Listing {
    @has(listing)
      == ((old self).has(listing)
        or (listing.machine == machine and is_listed(entry.sources, listing.holder, listing.spare)))
  }

  claim every holder: HolderId {
    every spare: Text {
      listing = Listing { machine, holder, spare }
      @count(holder, spare) - Int(@has(listing))
        == (old self).count(holder, spare) - Int((old self).has(listing))
    }
  }

  for source in entry.sources {
    @machines.get_or_insert((source.holder, source.spare), Set()).add(machine)
  }
}

pub fn Reliance.new(cards: [Card]) -> Reliance {
  claim every listing: Listing { result.has(listing) == is_on_cards(listing, cards) }
  claim if cards.all_distinct(card => card.machine) { result.counts(cards) }

  var reliance = Reliance { machines: Map() }
  for card in cards {
    for entry in card.entries { reliance.add_entry(card.machine, entry) }
  }

  reliance
}

pub fn Reliance.machines_relying_on(self, holder: HolderId, spare: Str) -> List<HolderId> {
  claim every machine: HolderId {
    result.has(machine) == @has(Listing { machine, holder, spare })
  }

  @machines.get((holder, spare))?.keys() else []
}

// Returns the number of cards that rely on this spare, if there are several.
pub fn Reliance.shared_by(self, holder: HolderId, spare: Str) -> Int? {
  claim if result is some(cards) { cards == @count(holder, spare) }
  claim (result is not none) == (@count(holder, spare) >= 2)
  claim (result is not none) == any one: HolderId {
    any other: HolderId {
      one != other
        and @has(Listing { machine: one, holder, spare })
        and @has(Listing { machine: other, holder, spare })
    }
  }

  machines = try @machines.get((holder, spare))
  if machines.size < 2 { return none }
  prove every at in 0..2 {
    @has(Listing { machine: machines.keys()[at], holder, spare })
  }

  machines.size
}
