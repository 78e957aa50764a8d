// What the technician listed, with every assembly already counted out into its parts, and what
// each service gets when some machines are stopped.
import unicode
import ./counting { Assemblies, Count, Holding }
import ./spelling { Spellings }

// Outside `spellings`, each part has one spelling throughout, so its name identifies it.
pub data Station {
  name: Text?,
  holders: List<Holder>,
  services: List<Service>,
  substitutions: List<Substitution>,
  assemblies: Assemblies,
  spellings: Spellings,
  // No machine, shelf or other assembly lists these.
  unlisted_assemblies: List<Text>,
}

pub type HolderId = index of Station.holders

// Somewhere that parts can be found.
pub data Holder { name: Text, kind: Kind, location: Text?, parts: Map<Text, Holding> }

pub type Kind = shelf | machine

pub data Service {
  name: Text,
  importance: Importance,
  needs: Count,
  unit: Text?,
  supplies: List<Supply> = [],
}

// An ordinary service may be left short, at this cost to the station.
pub type Importance = vital | ordinary(cost: Int)

pub data Supply { machine: HolderId, amount: Count }

// `spare` can be fitted in place of `replaces`. That says nothing about the other direction.
pub data Substitution { spare: Text, replaces: Text }

pub fn in_card_order(parts: [Text]) -> List<Text> {
  parts.sorted_by(part => unicode.name_key(part))
}

pub fn Holder.part_names(self) -> List<Text> { in_card_order(@parts.keys()) }

pub fn Holder.count(self, part: Str) -> Int { @parts.get(part)?.count else 0 }

pub fn Service.is_supplied_by(self, machine: HolderId) -> Bool {
  @supplies.any(supply => supply.machine == machine)
}

// `donor` is one more machine to leave out. It's passed apart, since building a longer list for
// each donor that's judged is slow.
pub fn Service.supply_without(self, stopped: [HolderId], donor: HolderId? = none) -> i128 {
  claim result == @supplies.sum(supply => {
    if supply.machine == donor or stopped.has(supply.machine) { 0 } else { supply.amount }
  })

  var total = i128(0)
  for supply in @supplies {
    if supply.machine != donor and not stopped.has(supply.machine) { total += supply.amount }
  }

  total
}

// The claims that no harm is done use this. It's written apart from the code that they check.
pub spec fn shortfall(service: Service, stopped: [HolderId]) -> Int {
  running =
    service.supplies.sum(supply => if stopped.has(supply.machine) { 0 } else { supply.amount })
  max(service.needs - running, 0)
}

pub fn Station.has_vital_machine(self) -> Bool {
  @services.any(service => service.importance is :vital and not service.supplies.is_empty())
}

pub fn Station.is_vital(self, machine: HolderId) -> Bool {
  claim result == any service in @services {
    service.importance is :vital and any supply in service.supplies { supply.machine == machine }
  }

  @services.any(service => service.importance is :vital and service.is_supplied_by(machine))
}
