// Plans each repair in a jobs file: which machines to stop, and where to take every part from.
import ./borrowing { Cost }
import ./counting { Count }
import ./donors { Candidate, Problem }
import ./jobs { Job, Jobs }
import ./pool { Pool, Want }
import ./station { HolderId, Station, in_card_order, shortfall }
import ./substitutes { acceptable_spares, fits }

// `spare` is the part that's wanted, or a substitute for it.
pub data Taking { part: Text, holder: HolderId, spare: Text, count: Count }

// `to_be_had` is the most that could safely be had, if no other part were wanted.
pub data Prospect { part: Text, to_be_had: Int }

// The new donors are listed with a named one first and then by cost, and the parts in the order of
// the card.
pub type Outcome =
  | finished(donors: List<HolderId>, takings: List<Taking>)
  | impossible(List<Prospect>)

pub data Repair { machine: HolderId, outcome: Outcome }

// `stopped` has the jobs file's machines and every donor.
pub data Plan { repairs: List<Repair>, stopped: List<HolderId> }

spec fn Outcome.stops(self, machine: HolderId) -> Bool {
  self is :finished(machines, _) and machines.has(machine)
}

spec fn count_taken(takings: [Taking], holder: HolderId, spare: Str) -> Int {
  takings.sum(each => if each.holder == holder and each.spare == spare { each.count } else { 0 })
}

spec fn Outcome.takes(self, holder: HolderId, spare: Str) -> Int {
  if self is :finished(_, takings) { count_taken(takings, holder, spare) } else { 0 }
}

spec fn count_given(takings: [Taking], part: Str) -> Int {
  takings.sum(each => if each.part == part { each.count } else { 0 })
}

// Each part gets just the number wanted, of itself or of substitutes in the direction stated.
spec fn are_all_the_parts(station: Station, job: Job, takings: [Taking]) -> Bool {
  every part: Text { count_given(takings, part) == (job.parts.get(part) else 0) }
    and every each in takings { fits(station, each.spare, each.part) }
}

spec fn Outcome.is_all_or_none(self, station: Station, job: Job) -> Bool {
  if self is :finished(_, takings) { are_all_the_parts(station, job, takings) }
}

spec fn is_idle(station: Station, stopped: [HolderId], holder: HolderId) -> Bool {
  stopped.has(holder)
    or (Int(holder) < station.holders.size and station.holders[holder].kind is :shelf)
}

// Nothing is taken out of a machine that's counted as running.
spec fn Outcome.takes_only_from(self, station: Station, stopped: [HolderId]) -> Bool {
  if self is :finished(_, takings) {
    every each in takings { is_idle(station, stopped, each.holder) }
  }
}

// No machine is stopped for nothing, even one that was named.
spec fn Outcome.takes_from_every_donor(self) -> Bool {
  if self is :finished(machines, takings) {
    every machine in machines {
      any each in takings { each.holder == machine }
    }
  }
}

// How many of a spare a place has to give, before any repair.
spec fn usable(station: Station, jobs: Jobs, holder: HolderId, spare: Str) -> Int {
  if Int(holder) >= station.holders.size { return 0 }
  listed = station.holders[holder].parts.get(spare)?.count else 0
  job = jobs.get(holder) else return listed
  if job.kind is :repair { 0 } else { max(listed - (job.parts.get(spare) else 0), 0) }
}

// This is the harm that must never happen, and is written without the rule for a safe set.
spec fn adds_no_shortfall(station: Station, before: [HolderId], after: [HolderId]) -> Bool {
  every service in station.services {
    if service.importance is :vital { shortfall(service, after) == shortfall(service, before) }
  }
}

// Says whether every vital service that these donors supply would have enough with them stopped
// too. This is the final check on a repair, so it's kept apart from `borrowing.judge` and the
// search.
fn is_safe(station: Station, stopped: [HolderId], chosen: [HolderId]) -> Bool {
  claim if result { adds_no_shortfall(station, stopped, stopped + chosen) }

  all_stopped = stopped + chosen
  station.services.all(service => {
    service.importance is not :vital
      or not service.supplies.any(supply => chosen.has(supply.machine))
      or service.supply_without(all_stopped) >= service.needs
  })
}

type Standing = shelf | stopped | named | donor(Cost)

fn Standing.is_running(self) -> Bool { self is :named | :donor(_) }

// A lower rank is drawn on first.
fn Standing.rank(self) -> (Int, (Int, i128, i128)) {
  match self {
    :shelf => (0, (0, 0, 0))
    :stopped => (1, (0, 0, 0))
    :named => (2, (0, 0, 0))
    :donor(cost) => (3, cost.rank())
  }
}

// Somewhere that has useful spares left, and how many of each.
type Lender { holder: HolderId, standing: Standing, spares: Map<Int, Count> }

// One repair's parts, each with its want. A spare's number is its position in `spares`.
type Request { job: read Job, parts: List<Text>, wants: List<Want>, spares: Set<Text> }

spec fn Request.is_right(self, station: Station) -> Bool {
  @wants.size == @parts.size
    and @parts.all_distinct(part => part)
    and every part, _ in @job.parts { @parts.has(part) }
    and every at in 0..@parts.size {
      @job.parts.get(@parts[at]) == @wants[at].count and every number in @wants[at].spares {
        0 <= number < @spares.size and fits(station, @spares.key_at(number), @parts[at])
      }
    }
}

fn Request.new(station: Station, job: Job) -> Request {
  claim identical(result.job, job) and result.is_right(station)

  parts = in_card_order(job.parts.keys())
  fitting = parts.map(part => acceptable_spares(station, part))
  spares = Set.of(fitting.flat_map(names => names))
  wants = List.filled_by(parts.size, at => Want {
    count: job.parts[parts[at]],
    spares: fitting[at].map(name => spares.position(name) else panic("every spare has a number")),
  })

  Request { job, parts, wants, spares }
}

// The station partway through a plan. `stopped` has the jobs file's machines and the donors so far,
// and `taken` counts each spare that the repairs so far have taken from each place.
type Ledger {
  station: read Station,
  jobs: read Jobs,
  stopped: List<HolderId>,
  taken: Map<(HolderId, Text), Int>,
}

fn Ledger.new(station: Station, jobs: Jobs) -> Ledger {
  Ledger { station, jobs, stopped: jobs.keys(), taken: Map() }
}

spec fn Ledger.gone(self, holder: HolderId, spare: Str) -> Int {
  @taken.get((holder, spare)) else 0
}

spec fn Ledger.is_within_stock(self) -> Bool {
  every holder: HolderId {
    every spare: Text {
      0 <= @gone(holder, spare) <= usable(@station, @jobs, holder, spare)
    }
  }
}

// Says whether all that these takings ask for is still there.
spec fn Ledger.can_give(self, takings: [Taking]) -> Bool {
  every holder: HolderId {
    every spare: Text {
      count_taken(takings, holder, spare)
        <= max(usable(@station, @jobs, holder, spare) - @gone(holder, spare), 0)
    }
  }
}

fn Ledger.left(self, holder: HolderId, spare: Str) -> Int {
  job = @jobs.get(holder)
  if job?.kind == :repair { return 0 }
  failed = job?.parts.get(spare) else 0
  @station.holders[holder].count(spare) - failed - (@taken.get((holder, spare)) else 0)
}

fn Ledger.record(edit self, donors: [HolderId], takings: [Taking]) {
  claim every holder: HolderId {
    every spare: Text {
      @gone(holder, spare) == (old self).gone(holder, spare) + count_taken(takings, holder, spare)
    }
  }

  @stopped.extend(donors)
  for each in takings {
    @taken.get_or_insert((each.holder, each.spare), 0) += each.count
  }
}

spec fn are_idle_unless_running(ledger: Ledger, lenders: [Lender]) -> Bool {
  every lender in lenders {
    lender.standing.is_running() or is_idle(ledger.station, ledger.stopped, lender.holder)
  }
}

// Further donors are judged and costed as if the named machine were stopped already.
fn stopped_and_named(ledger: Ledger, named: HolderId?) -> List<HolderId> {
  if named is some(machine) { ledger.stopped + [machine] } else { ledger.stopped }
}

// Leaves out any running machine that can't be spared as well as the named one.
fn find_lenders(ledger: Ledger, request: Request, named: HolderId?) -> List<Lender> {
  claim are_idle_unless_running(ledger, result)

  counted_as_stopped = stopped_and_named(ledger, named)
  var lenders = List<Lender>()
  for id: HolderId, holder in ledger.station.holders {
    var spares = Map<Int, Count>()
    for name, _ in holder.parts {
      spare = request.spares.position(name) else continue
      if Count.of(ledger.left(id, name)) is some(count) { spares[spare] = count }
    }

    if spares.is_empty() { continue }
    standing: Standing = match holder.kind {
      :shelf => :shelf
      :machine if ledger.stopped.has(id) => :stopped
      :machine if id == named => :named
      :machine =>
        :donor(borrowing.borrowing_cost(ledger.station, counted_as_stopped, id) else continue)
    }

    lenders.push(Lender { holder: id, standing, spares })
  }

  lenders
}

fn Lender.candidate(self, station: Station) -> Candidate {
  var vital_supplies = List<(Int, Count)>()
  for at, service in station.services {
    if service.importance is not :vital { continue }
    if service.supplies.first_where(supply => supply.machine == @holder) is some(supply) {
      vital_supplies.push((at, supply.amount))
    }
  }

  Candidate { spares: @spares, vital_supplies }
}

// What one repair could draw on. `given` has the lenders that needn't be chosen, and `running` the
// problem's candidates.
type Shortlist { given: List<Lender>, running: List<Lender>, problem: Problem }

spec fn Shortlist.is_right(self, ledger: Ledger) -> Bool {
  are_idle_unless_running(ledger, @given) and are_idle_unless_running(ledger, @running)
}

// `named` is a running machine to draw on ahead of the others.
fn Shortlist.new(ledger: Ledger, request: Request, named: HolderId?) -> Shortlist {
  claim result.is_right(ledger)

  lenders = find_lenders(ledger, request, named)
  given = lenders.filter(lender => lender.standing is not :donor(_))

  // At the same cost, a wanted part comes before only substitutes, and then the file's order holds.
  running = lenders.filter(lender => lender.standing is :donor(_)).sorted_by(lender => {
    has_part = lender.spares.any((spare, _) => request.job.parts.has(request.spares.key_at(spare)))
    (lender.standing.rank(), not has_part)
  })

  var at_hand = List.filled(request.spares.size, i128(0))
  for lender in given {
    for spare, count in lender.spares { at_hand[spare] += count }
  }

  stopped = stopped_and_named(ledger, named)
  problem = Problem {
    wants: request.wants,
    at_hand,
    reserves: ledger.station.services.map(
      service => service.supply_without(stopped) - service.needs
    ),
    candidates: running.map(lender => lender.candidate(ledger.station)),
  }

  Shortlist { given, running, problem }
}

// Returns the lenders that finish the repair, and the pool of their spares.
fn Shortlist.choose(self) -> (List<Lender>, Pool)? {
  claim if result is some((lenders, _)) {
    every lender in lenders { @given.has(lender) or @running.has(lender) }
  }

  (positions, pool) = try @problem.choose()
  (@given + positions.map(at => @running[at]), pool)
}

// Lists the places and spares to draw one part from, in order. Ties are as on the cards.
fn Request.offers(self, want: Int, lenders: [Lender]) -> List<(HolderId, Int)> {
  require 0 <= want < @wants.size
  claim every offer in result {
    @wants[want].spares.has(offer.1) and any lender in lenders { lender.holder == offer.0 }
  }

  var offers = List<(Int, Int)>()
  for at, lender in lenders {
    for spare in @wants[want].spares {
      if lender.spares.has(spare) { offers.push((at, spare)) }
    }
  }

  offers.sort_by(((at, spare)) => {
    (lenders[at].standing.rank(), @spares.key_at(spare) != @parts[want], lenders[at].holder)
  })

  offers.map(((at, spare)) => (lenders[at].holder, spare))
}

spec fn is_tally_of(taken: Map<(HolderId, Text), Int>, takings: [Taking]) -> Bool {
  every holder: HolderId {
    every spare: Text {
      (taken.get((holder, spare)) else 0) == count_taken(takings, holder, spare)
    }
  }
}

// Works out what to take from each lender, and leaves the ledger as it is. `pool` has just the
// spares of these lenders, and keeps back what the later parts need.
fn share_out(ledger: Ledger, request: Request, lenders: [Lender], take pool: Pool) -> List<Taking> {
  proved require request.is_right(ledger.station)
  claim are_all_the_parts(ledger.station, request.job, result)
  claim every each in result {
    any lender in lenders { lender.holder == each.holder }
  }

  claim ledger.can_give(result)

  // A spare may fit several parts, so `taken` counts what this repair has had of each so far.
  var takings = List<Taking>(), taken = Map<(HolderId, Text), Int>()
  for at, part in request.parts {
    invariant is_tally_of(taken, takings) and ledger.can_give(takings)
    invariant every each: Text {
      count_given(takings, each)
        == if request.parts[..at].has(each) { request.job.parts.get(each) else 0 } else { 0 }
    }

    spec earlier = takings
    pool.release(at)

    // Once the later parts need the rest of a spare, there's no use in asking for it elsewhere.
    var lacking: Int = request.wants[at].count, kept_back = Set<Int>()
    for (holder, number) in request.offers(at, lenders) {
      invariant is_tally_of(taken, takings) and ledger.can_give(takings)
      invariant lacking >= 0 and every each: Text {
        count_given(takings, each) - count_given(earlier, each)
          == if each == part { request.wants[at].count - lacking } else { 0 }
      }

      if kept_back.has(number) { continue }
      spare = request.spares.key_at(number)
      asked = min(lacking, ledger.left(holder, spare) - (taken.get((holder, spare)) else 0))
      given = pool.withdraw(number, asked)
      if given < asked { kept_back.add(number) }
      count = Count.of(given) else continue
      taken.get_or_insert((holder, spare), 0) += count
      takings.push(Taking { part, holder, spare, count })
      lacking -= count
      if lacking == 0 { break }
    }

    if lacking > 0 { panic("the chosen donors can finish the repair") }
  }

  takings
}

// One way to finish a repair, which hasn't been put in the ledger.
type Draft { donors: List<HolderId>, takings: List<Taking> }

spec fn Draft.is_right(self, ledger: Ledger, job: Job) -> Bool {
  are_all_the_parts(ledger.station, job, @takings)
    and ledger.can_give(@takings)
    and every each in @takings {
      @donors.has(each.holder) or is_idle(ledger.station, ledger.stopped, each.holder)
    }
    and every donor in @donors {
      any each in @takings { each.holder == donor }
    }
}

// Returns none if no safe set of the shortlist's machines can finish the repair.
fn draft_from(ledger: Ledger, request: Request, shortlist: Shortlist) -> Draft? {
  proved require request.is_right(ledger.station) and shortlist.is_right(ledger)
  claim if result is some(draft) { draft.is_right(ledger, request.job) }

  (lenders, pool) = try shortlist.choose()
  takings = share_out(ledger, request, lenders, pool)

  // A named machine may give nothing, and it isn't proved that each chosen one gives a part. So
  // only those that do are stopped.
  drawn_on = Set.of(takings.map(each => each.holder))
  machines = lenders
    .filter(lender => lender.standing.is_running() and drawn_on.has(lender.holder))
    .map(lender => lender.holder)
  Draft { donors: machines, takings }
}

// Returns none if the repair is to be planned as if it named no donor. Naming one never leaves a
// vital service short or makes a repair impossible, and changes nothing unless it gives a part.
fn draft_with_named(ledger: Ledger, request: Request, usual: Shortlist) -> Draft? {
  proved require request.is_right(ledger.station)
  claim if result is some(draft) { draft.is_right(ledger, request.job) }

  named = try request.job.named_donor
  if ledger.stopped.has(named) or usual.problem.needs_no_donor() { return none }
  if not borrowing.judge(ledger.station, ledger.stopped, named).may_stop() { return none }
  draft = try draft_from(ledger, request, Shortlist(ledger, request, named))
  if draft.donors.has(named) { draft } else { none }
}

fn plan_repair(edit ledger: Ledger, job: Job) -> Outcome {
  claim result.is_all_or_none(ledger.station, job)
  claim result.takes_only_from(ledger.station, ledger.stopped)
  claim result.takes_from_every_donor()
  claim if (old ledger).is_within_stock() { ledger.is_within_stock() }
  claim every holder: HolderId {
    every spare: Text {
      ledger.gone(holder, spare) == (old ledger).gone(holder, spare) + result.takes(holder, spare)
    }
  }

  claim adds_no_shortfall(ledger.station, old ledger.stopped, ledger.stopped)
  claim every id: HolderId {
    ledger.stopped.has(id) == ((old ledger.stopped).has(id) or result.stops(id))
  }

  request = Request(ledger.station, job)
  usual = Shortlist(ledger, request, named: none)
  draft = draft_with_named(ledger, request, usual) else draft_from(ledger, request, usual) else {
    most = usual.problem.most_to_be_had()
    return :impossible(List.filled_by(most.size, at => Prospect {
      part: request.parts[at],
      to_be_had: most[at],
    }))
  }

  // The search isn't proved, so its answer is checked.
  if not is_safe(ledger.station, ledger.stopped, draft.donors) {
    panic("the chosen donors are safe")
  }

  ledger.record(draft.donors, draft.takings)
  :finished(draft.donors, draft.takings)
}

pub fn make_plan(station: Station, jobs: Jobs) -> Plan {
  claim result.repairs.map(repair => repair.machine)
    == jobs.entry_list().filter(entry => entry.value.kind is :repair).map(entry => entry.key)
  claim every repair in result.repairs {
    jobs.get(repair.machine) is some(job)
      and repair.outcome.is_all_or_none(station, job)
      and repair.outcome.takes_only_from(station, result.stopped)
      and repair.outcome.takes_from_every_donor()
  }

  // No spare is taken twice, and none that has failed or is in a machine under repair.
  claim every holder: HolderId {
    every spare: Text {
      result.repairs.sum(repair => repair.outcome.takes(holder, spare))
        <= usable(station, jobs, holder, spare)
    }
  }

  claim adds_no_shortfall(station, jobs.keys(), result.stopped)
  claim every id: HolderId {
    result.stopped.has(id)
      == (jobs.has(id) or any repair in result.repairs { repair.outcome.stops(id) })
  }

  var ledger = Ledger(station, jobs), repairs = List<Repair>()
  for machine, job in jobs {
    invariant every holder: HolderId {
      every spare: Text {
        ledger.gone(holder, spare) == repairs.sum(repair => repair.outcome.takes(holder, spare))
      }
    }

    if job.kind is :repair {
      repairs.push(Repair { machine, outcome: plan_repair(edit ledger, job) })
    }
  }

  Plan { repairs, stopped: ledger.stopped }
}

// Returns the job's named machine if the whole plan leaves it running and a vital service needs it.
pub fn Plan.must_not_stop(self, station: Station, job: Job) -> HolderId? {
  claim every machine: HolderId {
    (result == machine)
      == (job.named_donor == machine
        and not @stopped.has(machine)
        and not borrowing.can_be_spared(station, @stopped, machine))
  }

  named = try job.named_donor
  if @stopped.has(named) or borrowing.judge(station, @stopped, named).may_stop() { return none }
  named
}
