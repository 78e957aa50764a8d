// Decides whether a machine may give up a part, and what that would cost the station.
import ./station { HolderId, Service, Station }

pub type Percent = i128 where it >= 0

// The cases are in order, from cheapest to dearest.
pub type Cost =
  // The part comes off a shelf, and nothing is stopped.
  | shelf
  // The donor supplies no vital service. `points` adds up the costs of the services left short.
  | comfort(points: i128)
  // The donor backs up vital services, of which the tightest keeps this percentage of its need.
  | reserve(percent_left: Percent, points: i128)

// This is the order that README.md gives. It's written apart from `rank`, so that it checks it.
pub spec fn is_cheaper(one: Cost, other: Cost) -> Bool {
  match (one, other) {
    (:shelf, :comfort(_) | :reserve(_, _)) | (:comfort(_), :reserve(_, _)) => true
    (:comfort(points), :comfort(other_points)) => points < other_points
    (:reserve(left, points), :reserve(other_left, other_points)) => {
      left > other_left or (left == other_left and points < other_points)
    }
    else => false
  }
}

// A lower rank is a lower cost.
pub fn Cost.rank(self) -> (Int, i128, i128) {
  claim never panics

  match self {
    :shelf => (0, 0, 0)
    :comfort(points) => (1, 0, points)
    :reserve(percent_left, points) => (2, -percent_left, points)
  }
}

spec fn draws_on(service: Service, machine: HolderId) -> Bool {
  any supply in service.supplies { supply.machine == machine }
}

spec fn from_the_others(service: Service, stopped: [HolderId], donor: HolderId) -> Int {
  service.supplies.sum(supply => {
    if supply.machine == donor or stopped.has(supply.machine) { 0 } else { supply.amount }
  })
}

// Says whether every vital service that the donor supplies gets all that it needs from machines
// other than the donor and those that are already stopped.
pub spec fn can_be_spared(station: Station, stopped: [HolderId], donor: HolderId) -> Bool {
  every service in station.services {
    if service.importance is :vital and draws_on(service, donor) {
      service.needs <= from_the_others(service, stopped, donor)
    }
  }
}

spec fn points_lost(station: Station, stopped: [HolderId], donor: HolderId) -> Int {
  station.services.sum(service => {
    is_short = draws_on(service, donor) and from_the_others(service, stopped, donor) < service.needs
    if service.importance is :ordinary(cost) and is_short { cost } else { 0 }
  })
}

spec fn percent_kept(service: Service, stopped: [HolderId], donor: HolderId) -> Int {
  from_the_others(service, stopped, donor) * 100 / service.needs
}

// Says whether this is the least that any of the donor's vital services keeps, or none if it has
// none.
spec fn is_tightest(
  station: Station,
  stopped: [HolderId],
  donor: HolderId,
  least: Percent?,
) -> Bool {
  match least {
    none => every service in station.services {
      not (service.importance is :vital and draws_on(service, donor))
    }
    some(percent) => every service in station.services {
      if service.importance is :vital and draws_on(service, donor) {
        percent <= percent_kept(service, stopped, donor)
      }
    }
      and any service in station.services {
        service.importance is :vital
          and draws_on(service, donor)
          and percent == percent_kept(service, stopped, donor)
      }
  }
}

// Says whether this is what the station loses if the donor is stopped too.
pub spec fn is_donor_cost(
  station: Station,
  stopped: [HolderId],
  donor: HolderId,
  cost: Cost,
) -> Bool {
  match cost {
    :shelf => false
    :comfort(points) =>
      points == points_lost(station, stopped, donor) and is_tightest(station, stopped, donor, none)
    :reserve(percent, points) => points == points_lost(station, stopped, donor)
      and is_tightest(station, stopped, donor, percent)
  }
}

// `stopped` includes the broken machine. It's stopped with the donor while the part is moved, and
// the repair may not work.
pub fn is_left_short(service: Service, stopped: [HolderId], donor: HolderId) -> Bool {
  claim result
    == (draws_on(service, donor) and from_the_others(service, stopped, donor) < service.needs)

  service.is_supplied_by(donor) and service.supply_without(stopped, donor) < service.needs
}

// What stopping a machine would do to the vital services that it supplies.
pub data Verdict {
  // The names of those that would be short.
  needed_for: List<Text> = [],
  // The percentage of its need that the tightest would keep. It's none for an ordinary machine.
  percent_left: Percent? = none,
}

pub fn Verdict.may_stop(self) -> Bool { @needed_for.is_empty() }

// This is the one place that decides whether a machine can be spared as well as those stopped.
pub fn judge(station: Station, stopped: [HolderId], donor: HolderId) -> Verdict {
  claim result.needed_for.is_empty() == can_be_spared(station, stopped, donor)
  claim is_tightest(station, stopped, donor, result.percent_left)

  var verdict = Verdict {}
  for service in station.services {
    if service.importance is not :vital or not service.is_supplied_by(donor) { continue }
    left = service.supply_without(stopped, donor)
    if left < service.needs { verdict.needed_for.push(service.name) }
    percent = left * 100 / service.needs
    verdict.percent_left = min(percent, verdict.percent_left else percent)
  }

  verdict
}

// Returns none if the donor mustn't be stopped as well as these machines.
pub fn borrowing_cost(station: Station, stopped: [HolderId], donor: HolderId) -> Cost? {
  claim (result is not none) == can_be_spared(station, stopped, donor)
  claim if result is some(cost) { is_donor_cost(station, stopped, donor, cost) }

  verdict = judge(station, stopped, donor)
  if not verdict.may_stop() { return none }
  points = station.services.sum(service => match service.importance {
    :ordinary(cost) if is_left_short(service, stopped, donor) => i128(cost)
    else => i128(0)
  })

  if verdict.percent_left is some(percent) { :reserve(percent, points) } else { :comfort(points) }
}
