// Puts a repair plan into words.
import ./jobs { Jobs }
import ./page { Page }
import ./phrases { name_and_location, name_and_reason, subtitle, supply_and_need }
import ./plan { Plan, Repair, Taking }
import ./station { HolderId, Service, Station }

fn names(station: Station, machines: [HolderId]) -> Text {
  machines.sorted().map(machine => station.holders[machine].name).join(", ")
}

fn add_taking(edit page: Page, station: Station, taking: Taking) {
  holder = station.holders[taking.holder]
  action = if holder.kind is :shelf { "Shelf" } else { "Borrow" }
  page.item("    ", "{action}: take {taking.count} from {name_and_location(holder)}")
  if taking.spare != taking.part { page.item("      ", "Substitute: {taking.spare}") }
}

fn add_repair(edit page: Page, station: Station, jobs: Jobs, plan: Plan, repair: Repair) {
  job = jobs[repair.machine]
  wanted = job.parts
  page.blank_line()
  page.paragraph("Repair {name_and_location(station.holders[repair.machine])}")
  if plan.must_not_stop(station, job) is some(named) {
    page.item("  ", "Do not stop: {name_and_reason(station, plan.stopped, named)}")
  }

  match repair.outcome {
    :finished(donors, takings) => {
      if not donors.is_empty() { page.item("  ", "Stop: {names(station, donors)}") }
      for part, of_part in takings.group_by(taking => taking.part) {
        page.item("  ", "{part} - wanted: {wanted[part]}")
        for taking in of_part { add_taking(edit page, station, taking) }
      }
    }
    :impossible(prospects) => {
      page.item("  ", "CANNOT BE FINISHED. Take nothing for it.")
      for each in prospects {
        page.item("  ", "{each.part} - wanted: {wanted[each.part]}, to be had: {each.to_be_had}")
      }
    }
  }
}

fn service_line(service: Service, stopped: [HolderId]) -> Text {
  supply = service.supply_without(stopped)
  balance = supply_and_need(service, supply)
  if supply >= service.needs { return balance }
  if service.importance is :vital { "{balance} - VITAL AND SHORT" } else { "{balance} - short" }
}

pub fn write(station: Station, edition: Str, jobs: Jobs, plan: Plan) -> Page {
  var page = Page("REPAIR PLAN", subtitle(station, edition))
  page.paragraph("Out of action: {names(station, jobs.keys())}")
  for repair in plan.repairs { add_repair(edit page, station, jobs, plan, repair) }
  page.blank_line()
  page.paragraph("With all these machines stopped:")
  for service in station.services {
    if service.supplies.any(supply => plan.stopped.has(supply.machine)) {
      page.item("  ", service_line(service, plan.stopped))
    }
  }

  page
}
