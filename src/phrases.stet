// The wording that the papers and the plan share.
import ./borrowing
import ./station { Holder, HolderId, Service, Station }

pub fn subtitle(station: Station, edition: Str) -> Text {
  if station.name is some(name) { "{name}, edition {edition}" } else { "Edition {edition}" }
}

pub fn name_and_location(holder: Holder) -> Text {
  if holder.location is some(location) { "{holder.name} ({location})" } else { holder.name }
}

// For example "Generator 2 (needed for Power and Heat)".
pub fn name_and_reason(station: Station, stopped: [HolderId], machine: HolderId) -> Text {
  services = borrowing.judge(station, stopped, machine).needed_for
  "{station.holders[machine].name} (needed for {services.join(" and ")})"
}

pub fn with_unit(service: Service, amount: i128) -> Text {
  if service.unit is some(unit) { "{amount} {unit}" } else { "{amount}" }
}

// For example "Power has 80 kW and needs 60".
pub fn supply_and_need(service: Service, supply: i128) -> Text {
  "{service.name} has {with_unit(service, supply)} and needs {service.needs}"
}
