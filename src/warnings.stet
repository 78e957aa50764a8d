// Finds what's allowed in a station file, but is probably a slip or needs attention.
import ./station { HolderId, Station }

fn short_services(station: Station) -> List<Text> {
  station.services.filter_map(service => {
    supply = service.supply_without([])
    if service.importance is not :vital or supply >= service.needs { return none }
    "{service.name} is short with every machine running: it has {supply} and needs {service.needs}"
  })
}

fn empty_cards(station: Station) -> List<Text> {
  var warnings = List<Text>()
  for id: HolderId, holder in station.holders {
    if holder.parts.is_empty() and station.is_vital(id) {
      warnings.push("{holder.name} is vital, but lists no parts")
    }
  }

  warnings
}

// A wreck that's kept for parts supplies nothing, but so does a generator whose line was forgotten.
fn free_donors(station: Station) -> List<Text> {
  suppliers =
    Set.of(station.services.flat_map(service => service.supplies.map(supply => supply.machine)))
  var warnings = List<Text>()
  for id: HolderId, holder in station.holders {
    if holder.kind is :machine and not suppliers.has(id) {
      warnings.push("{holder.name} supplies no service, so stopping it counts as free")
    }
  }

  warnings
}

// Parts aren't declared, so a name that matches nothing is the only sign of a misspelling.
fn unmatched_parts(station: Station) -> List<Text> {
  var fitted = Set<Text>(), shelved = Set<Text>()
  for holder in station.holders {
    edit parts = if holder.kind is :machine { fitted } else { shelved }
    parts.extend(holder.parts.keys())
  }

  substitutes = Set.of(station.substitutions.map(substitution => substitution.spare))
  replaced = Set.of(station.substitutions.map(substitution => substitution.replaces))
  unused = shelved.difference(fitted).difference(substitutes)
  missing = substitutes.difference(fitted).difference(shelved)
  unused.map(part => "\"{part}\" is on a shelf, but fits no machine")
    + replaced.difference(fitted).map(part => "\"{part}\" has a substitute, but is in no machine")
    + missing.map(part => "\"{part}\" is a substitute, but no shelf or machine has one")
}

// A misspelled assembly is taken for a plain part, which leaves the real one's parts off the card.
fn unlisted_assemblies(station: Station) -> List<Text> {
  station.unlisted_assemblies.map(
    name => "\"{name}\" is an assembly, but no machine, shelf or assembly lists it"
  )
}

// Names match whatever their case, but "1 mΩ" and "1 MΩ" may be meant as two parts.
pub fn merged_spellings(groups: [List<Text>]) -> List<Text> {
  groups.map(spellings => {
    var quoted = spellings.map(spelling => "\"{spelling}\"")
    last = quoted.pop() else panic("a merged name has several spellings")
    "{quoted.join(", ")} and {last} count as the same thing"
  })
}

pub fn find(station: Station) -> List<Text> {
  short_services(station)
    + empty_cards(station)
    + free_donors(station)
    + merged_spellings(station.spellings.merged())
    + unlisted_assemblies(station)
    + unmatched_parts(station)
}
