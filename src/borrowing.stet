// Decides whether a machine may give up a part, and what that would cost the station.
import ./station { HolderId, Service, Station }

pub type Percent = i128 where it >= 0

// The cases are in order, from cheapest to dearest.
pub type Cost =
  // The part comes off a shelf, and nothing is stopped.
  | shelf
  // The donor supplies no vital service. `points` adds up the costs of the services left short.
  | comfort(points: i128)
  // The donor backs up vital services, of which the tightest keeps this percentage of its need.
  | reserve(percent_left: Percent, points: i128)

// This is the order that README.md gives. It's written apart from `rank`, so that it checks it.
pub spec fn is_cheaper(one: Cost, other: Cost) -> Bool {
  match (one, other) {
    (:shelf, :comfort(_) | :reserve(_, _)) | (:comfort(_), :reserve(_, _)) => true
    (:comfort(points), :comfort(other_points)) => points < other_points
    (:reserve(left, points), :reserve(other_left, other_points)) => {
      left > other_left or (left == other_left and points < other_points)
    }
    else => false
  }
}

// A lower rank is a lower cost.
pub fn Cost.rank(self) -> (Int, i128, i128) {
  claim never panics

  match self {
    :shelf => (0, 0, 0)
    :comfort(points) => (1, 0, points)
    :reserve(percent_left, points) => (2, -percent_left, points)
  }
}

spec fn draws_on(service: Service, machine: HolderId) -> Bool {
  any supply in service.supplies { supply.machine == machine }
}

spec fn from_the_others(service: Service, stopped: [HolderId], donor: HolderId) -> Int {
  service.supplies.sum(supply => {
    if supply.machine == donor or stopped.has(supply.machine) { 0 } else { supply.amount }
  })
}

// Says whether every vital service that the donor supplies gets all that it needs from machines
// other than the donor and those that are already stopped.
pub spec fn can_be_spared(station: Station, stopped: [HolderId], donor: HolderId) -> Bool {
  every service in station.services {
    if service.importance is :vital and draws_on(service, donor) {
      service.needs <= from_the_others(service, stopped, donor)
    }
  }
}

spec fn points_lost(station: Station, stopped: [HolderId], donor: HolderId) -> Int {
  station.services.sum(service => {
    is_short = draws_on(service, donor) and from_the_others(service, stopped, donor) < service.needs
    if service.importance is :ordinary(cost) and is_short { cost } else { 0 }
  })
}

spec fn percent_kept(service: Service, stopped: [HolderId], donor: HolderId) -> Int {
  from_the_others(service, stopped, donor) * 100 / service.needs
}

// Says whether this is what the station loses if the donor is stopped too.
pub spec fn is_donor_cost(
  station: Station,
  stopped: [HolderId],
  donor: HolderId,
  cost: Cost,
) -> Bool {
  match cost {
    :shelf => false
    :comfort(points) => points == points_lost(station, stopped, donor)
      and every service in station.services {
        not (service.importance is :vital and draws_on(service, donor))
      }
    :reserve(percent, points) => points == points_lost(station, stopped, donor)
      and every service in station.services {
        if service.importance is :vital and draws_on(service, donor) {
          percent <= percent_kept(service, stopped, donor)
        }
      }
      and any service in station.services {
        service.importance is :vital
          and draws_on(service, donor)
          and percent == percent_kept(service, stopped, donor)
      }
  }
}

// `stopped` includes the broken machine. It's stopped with the donor while the part is moved, and
// the repair may not work.
pub fn supply_left(service: Service, stopped: [HolderId], donor: HolderId) -> i128 {
  claim result == from_the_others(service, stopped, donor)

  service.supplies.sum(supply => {
    if stopped.has(supply.machine) or supply.machine == donor {
      i128(0)
    } else {
      i128(supply.amount)
    }
  })
}

pub fn is_left_short(service: Service, stopped: [HolderId], donor: HolderId) -> Bool {
  claim result
    == (draws_on(service, donor) and from_the_others(service, stopped, donor) < service.needs)

  service.is_supplied_by(donor) and supply_left(service, stopped, donor) < service.needs
}

// Names the vital services that would be short if the donor were stopped as well as these machines.
pub fn needed_for(station: Station, stopped: [HolderId], donor: HolderId) -> List<Text> {
  claim result.is_empty() == can_be_spared(station, stopped, donor)

  station.services.filter_map(service => {
    is_reason = service.importance is :vital and is_left_short(service, stopped, donor)
    if is_reason { service.name } else { none }
  })
}

// Returns none if the donor mustn't be stopped as well as these machines.
pub fn borrowing_cost(station: Station, stopped: [HolderId], donor: HolderId) -> Cost? {
  claim (result is not none) == can_be_spared(station, stopped, donor)
  claim if result is some(cost) { is_donor_cost(station, stopped, donor, cost) }

  percents_left = station.services.filter_map(service => {
    if service.importance is :vital and service.is_supplied_by(donor) {
      supply_left(service, stopped, donor) * 100 / service.needs
    } else {
      none
    }
  })

  // Rounding down never hides a shortage, or makes one up.
  prove every service in station.services {
    (percent_kept(service, stopped, donor) < 100)
      == (from_the_others(service, stopped, donor) < service.needs)
  }

  if percents_left.any(percent => percent < 100) { return none }
  points = station.services.sum(service => match service.importance {
    :ordinary(cost) if is_left_short(service, stopped, donor) => i128(cost)
    else => i128(0)
  })

  if percents_left.min() is some(tightest) { :reserve(tightest, points) } else { :comfort(points) }
}
