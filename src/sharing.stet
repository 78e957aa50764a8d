// Finds which cards rely on each spare.
import ./cards { Card }
import ./station { HolderId }

// For each part in each place, the machines whose cards list it as a source, in the cards' order.
pub type Reliance { machines: Map<(HolderId, Text), Set<HolderId>> }

pub fn Reliance.new(cards: [Card]) -> Reliance {
  var machines = Map<(HolderId, Text), Set<HolderId>>()
  for card in cards {
    for entry in card.entries {
      for source in entry.sources {
        machines.get_or_insert((source.holder, source.spare), Set()).add(card.machine)
      }
    }
  }

  Reliance { machines }
}

pub fn Reliance.machines_relying_on(self, holder: HolderId, spare: Str) -> List<HolderId> {
  @machines.get((holder, spare))?.keys() else []
}

// Returns the number of cards that rely on this spare, if there are several.
pub fn Reliance.shared_by(self, holder: HolderId, spare: Str) -> Int? {
  machines = try @machines.get((holder, spare))
  if machines.size > 1 { machines.size } else { none }
}
