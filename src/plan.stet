// What a repair plan holds, and the terms in which planning.stet claims that one is right.
import ./borrowing
import ./counting { Count }
import ./jobs { Job, Jobs }
import ./station { HolderId, Station, shortfall }
import ./substitutes { fits }

// `spare` is the part that's wanted, or a substitute for it.
pub data Taking { part: Text, holder: HolderId, spare: Text, count: Count }

// `to_be_had` is the most that could safely be had, if no other part were wanted.
pub data Prospect { part: Text, to_be_had: Int }

// The new donors are listed with a named one first and then by cost, and the parts in the order of
// the card.
pub type Outcome =
  | finished(donors: List<HolderId>, takings: List<Taking>)
  | impossible(List<Prospect>)

pub data Repair { machine: HolderId, outcome: Outcome }

// `stopped` has the jobs file's machines and every donor.
pub data Plan { repairs: List<Repair>, stopped: List<HolderId> }

pub spec fn Outcome.stops(self, machine: HolderId) -> Bool {
  self is :finished(machines, _) and machines.has(machine)
}

pub spec fn count_taken(takings: [Taking], holder: HolderId, spare: Str) -> Int {
  takings.sum(each => if each.holder == holder and each.spare == spare { each.count } else { 0 })
}

pub spec fn Outcome.takes(self, holder: HolderId, spare: Str) -> Int {
  if self is :finished(_, takings) { count_taken(takings, holder, spare) } else { 0 }
}

pub spec fn count_given(takings: [Taking], part: Str) -> Int {
  takings.sum(each => if each.part == part { each.count } else { 0 })
}

// Each part gets just the number wanted, of itself or of substitutes in the direction stated.
pub spec fn are_all_the_parts(station: Station, job: Job, takings: [Taking]) -> Bool {
  every part: Text { count_given(takings, part) == (job.parts.get(part) else 0) }
    and every each in takings { fits(station, each.spare, each.part) }
}

pub spec fn Outcome.is_all_or_none(self, station: Station, job: Job) -> Bool {
  if self is :finished(_, takings) { are_all_the_parts(station, job, takings) }
}

pub spec fn is_idle(station: Station, stopped: [HolderId], holder: HolderId) -> Bool {
  stopped.has(holder)
    or (Int(holder) < station.holders.size and station.holders[holder].kind is :shelf)
}

// Nothing is taken out of a machine that's counted as running.
pub spec fn Outcome.takes_only_from(self, station: Station, stopped: [HolderId]) -> Bool {
  if self is :finished(_, takings) {
    every each in takings { is_idle(station, stopped, each.holder) }
  }
}

// No machine is stopped for nothing, even one that was named.
pub spec fn Outcome.takes_from_every_donor(self) -> Bool {
  if self is :finished(machines, takings) {
    every machine in machines {
      any each in takings { each.holder == machine }
    }
  }
}

// How many of a spare a place has to give, before any repair.
pub spec fn usable(station: Station, jobs: Jobs, holder: HolderId, spare: Str) -> Int {
  if Int(holder) >= station.holders.size { return 0 }
  listed = station.holders[holder].parts.get(spare)?.count else 0
  job = jobs.get(holder) else return listed
  if job.kind is :repair { 0 } else { max(listed - (job.parts.get(spare) else 0), 0) }
}

// This is the harm that must never happen, and is written without the rule for a safe set.
pub spec fn adds_no_shortfall(station: Station, before: [HolderId], after: [HolderId]) -> Bool {
  every service in station.services {
    if service.importance is :vital { shortfall(service, after) == shortfall(service, before) }
  }
}

// Returns the job's named machine if the whole plan leaves it running and a vital service needs it.
pub fn Plan.must_not_stop(self, station: Station, job: Job) -> HolderId? {
  claim every machine: HolderId {
    (result == machine)
      == (job.named_donor == machine
        and not @stopped.has(machine)
        and not borrowing.can_be_spared(station, @stopped, machine))
  }

  named = try job.named_donor
  if @stopped.has(named) or borrowing.judge(station, @stopped, named).may_stop() { return none }
  named
}
