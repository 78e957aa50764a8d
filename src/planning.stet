// Plans each repair in a jobs file: which machines to stop, and where to take every part from.
import ./borrowing
import ./jobs { Job, Jobs }
import ./ledger { Ledger }
import ./lenders { Shortlist }
import ./plan {
  Outcome, Plan, Prospect, Repair, Taking, adds_no_shortfall, are_all_the_parts, is_idle, usable,
}
import ./request { Request }
import ./station { HolderId, Station }
import ./taking { share_out }

// One way to finish a repair, which hasn't been put in the ledger.
type Draft { donors: List<HolderId>, takings: List<Taking> }

spec fn Draft.is_right(self, ledger: Ledger, job: Job) -> Bool {
  are_all_the_parts(ledger.station, job, @takings)
    and ledger.can_give(@takings)
    and every each in @takings {
      @donors.has(each.holder) or is_idle(ledger.station, ledger.stopped, each.holder)
    }
    and every donor in @donors {
      any each in @takings { each.holder == donor }
    }
}

// Returns none if no safe set of the shortlist's machines can finish the repair.
fn draft_from(ledger: Ledger, request: Request, shortlist: Shortlist) -> Draft? {
  proved require request.is_right(ledger.station) and shortlist.is_right(ledger)
  claim if result is some(draft) { draft.is_right(ledger, request.job) }

  (lenders, pool) = try shortlist.choose()
  takings = share_out(ledger, request, lenders, pool)

  // A named machine may give nothing, and it isn't proved that each chosen one gives a part. So
  // only those that do are stopped.
  drawn_on = Set.of(takings.map(each => each.holder))
  machines = lenders
    .filter(lender => lender.standing.is_running() and drawn_on.has(lender.holder))
    .map(lender => lender.holder)
  Draft { donors: machines, takings }
}

// Returns none if the repair is to be planned as if it named no donor. Naming one never leaves a
// vital service short or makes a repair impossible, and changes nothing unless it gives a part.
fn draft_with_named(ledger: Ledger, request: Request, usual: Shortlist) -> Draft? {
  proved require request.is_right(ledger.station)
  claim if result is some(draft) { draft.is_right(ledger, request.job) }

  named = try request.job.named_donor
  if ledger.stopped.has(named) or usual.problem.needs_no_donor() { return none }
  if not borrowing.judge(ledger.station, ledger.stopped, named).may_stop() { return none }
  draft = try draft_from(ledger, request, Shortlist(ledger, request, named))
  if draft.donors.has(named) { draft } else { none }
}

// Says whether every vital service that these donors supply would have enough with them stopped
// too. This is the final check on a repair, so it's kept apart from `borrowing.judge` and the
// search.
fn is_safe(station: Station, stopped: [HolderId], chosen: [HolderId]) -> Bool {
  claim if result { adds_no_shortfall(station, stopped, stopped + chosen) }

  all_stopped = stopped + chosen
  station.services.all(service => {
    service.importance is not :vital
      or not service.supplies.any(supply => chosen.has(supply.machine))
      or service.supply_without(all_stopped) >= service.needs
  })
}

fn plan_repair(edit ledger: Ledger, job: Job) -> Outcome {
  claim result.is_all_or_none(ledger.station, job)
  claim result.takes_only_from(ledger.station, ledger.stopped)
  claim result.takes_from_every_donor()
  claim if (old ledger).is_within_stock() { ledger.is_within_stock() }
  claim every holder: HolderId {
    every spare: Text {
      ledger.gone(holder, spare) == (old ledger).gone(holder, spare) + result.takes(holder, spare)
    }
  }

  claim adds_no_shortfall(ledger.station, old ledger.stopped, ledger.stopped)
  claim every id: HolderId {
    ledger.stopped.has(id) == ((old ledger.stopped).has(id) or result.stops(id))
  }

  request = Request(ledger.station, job)
  usual = Shortlist(ledger, request, named: none)
  draft = draft_with_named(ledger, request, usual) else draft_from(ledger, request, usual) else {
    most = usual.problem.most_to_be_had()
    return :impossible(List.filled_by(most.size, at => Prospect {
      part: request.parts[at],
      to_be_had: most[at],
    }))
  }

  // The search isn't proved, so its answer is checked.
  if not is_safe(ledger.station, ledger.stopped, draft.donors) {
    panic("the chosen donors are safe")
  }

  ledger.record(draft.donors, draft.takings)
  :finished(draft.donors, draft.takings)
}

pub fn make_plan(station: Station, jobs: Jobs) -> Plan {
  claim result.repairs.map(repair => repair.machine)
    == jobs.entry_list().filter(entry => entry.value.kind is :repair).map(entry => entry.key)
  claim every repair in result.repairs {
    jobs.get(repair.machine) is some(job)
      and repair.outcome.is_all_or_none(station, job)
      and repair.outcome.takes_only_from(station, result.stopped)
      and repair.outcome.takes_from_every_donor()
  }

  // No spare is taken twice, and none that has failed or is in a machine under repair.
  claim every holder: HolderId {
    every spare: Text {
      result.repairs.sum(repair => repair.outcome.takes(holder, spare))
        <= usable(station, jobs, holder, spare)
    }
  }

  claim adds_no_shortfall(station, jobs.keys(), result.stopped)
  claim every id: HolderId {
    result.stopped.has(id)
      == (jobs.has(id) or any repair in result.repairs { repair.outcome.stops(id) })
  }

  var ledger = Ledger(station, jobs), repairs = List<Repair>()
  for machine, job in jobs {
    invariant every holder: HolderId {
      every spare: Text {
        ledger.gone(holder, spare) == repairs.sum(repair => repair.outcome.takes(holder, spare))
      }
    }

    if job.kind is :repair {
      repairs.push(Repair { machine, outcome: plan_repair(edit ledger, job) })
    }
  }

  Plan { repairs, stopped: ledger.stopped }
}
