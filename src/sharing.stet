// Finds which cards rely on each spare.
import ./cards { Card, Entry, is_listed }
import ./station { HolderId }

// For each part in each place, the machines whose cards list it as a source, in the cards' order.
pub type Reliance { machines: Map<(HolderId, Text), Set<HolderId>> }

// One card's listing of one spare.
type Listing { machine: HolderId, holder: HolderId, spare: Text }

spec fn Reliance.has(self, listing: Listing) -> Bool {
  @machines.get((listing.holder, listing.spare)) is some(machines) and machines.has(listing.machine)
}

spec fn is_in_entries(listing: Listing, entries: [Entry]) -> Bool {
  any entry in entries { is_listed(entry.sources, listing.holder, listing.spare) }
}

spec fn is_on_cards(listing: Listing, cards: [Card]) -> Bool {
  any card in cards {
    card.machine == listing.machine and is_in_entries(listing, card.entries)
  }
}

fn Reliance.add_entry(edit self, machine: HolderId, entry: Entry) {
  claim every listing: Listing {
    @has(listing)
      == ((old self).has(listing)
        or (listing.machine == machine and is_listed(entry.sources, listing.holder, listing.spare)))
  }

  for source in entry.sources {
    @machines.get_or_insert((source.holder, source.spare), Set()).add(machine)
  }
}

pub fn Reliance.new(cards: [Card]) -> Reliance {
  claim every listing: Listing { result.has(listing) == is_on_cards(listing, cards) }

  var reliance = Reliance { machines: Map() }
  for card in cards {
    for entry in card.entries { reliance.add_entry(card.machine, entry) }
  }

  reliance
}

pub fn Reliance.machines_relying_on(self, holder: HolderId, spare: Str) -> List<HolderId> {
  @machines.get((holder, spare))?.keys() else []
}

// Returns the number of cards that rely on this spare, if there are several.
pub fn Reliance.shared_by(self, holder: HolderId, spare: Str) -> Int? {
  claim (result is not none) == any one: HolderId {
    any other: HolderId {
      one != other
        and @has(Listing { machine: one, holder, spare })
        and @has(Listing { machine: other, holder, spare })
    }
  }

  machines = try @machines.get((holder, spare))
  if machines.size < 2 { return none }
  prove every at in 0..2 {
    @has(Listing { machine: machines.keys()[at], holder, spare })
  }

  machines.size
}
