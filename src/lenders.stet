// Finds the shelves and machines that one repair could draw on, and has donors.stet choose among
// the running ones.
import ./borrowing { Cost }
import ./counting { Count }
import ./donors { Candidate, Problem }
import ./ledger { Ledger }
import ./plan { is_idle }
import ./pool { Pool }
import ./request { Request }
import ./station { HolderId, Station }

// The machine on the repair's `borrow from` line is `named`, and any other running one is a
// `donor`.
pub type Standing = shelf | stopped | named | donor(Cost)

pub fn Standing.is_running(self) -> Bool { self is :named | :donor(_) }

// A lower rank is drawn on first.
pub fn Standing.rank(self) -> (Int, (Int, i128, i128)) {
  match self {
    :shelf => (0, (0, 0, 0))
    :stopped => (1, (0, 0, 0))
    :named => (2, (0, 0, 0))
    :donor(cost) => (3, cost.rank())
  }
}

// Somewhere that has useful spares left, and how many of each.
pub data Lender { holder: HolderId, standing: Standing, spares: Map<Int, Count> }

spec fn are_idle_unless_running(ledger: Ledger, lenders: [Lender]) -> Bool {
  every lender in lenders {
    lender.standing.is_running() or is_idle(ledger.station, ledger.stopped, lender.holder)
  }
}

// Further donors are judged and costed as if the named machine were stopped already.
fn stopped_and_named(ledger: Ledger, named: HolderId?) -> List<HolderId> {
  if named is some(machine) { ledger.stopped + [machine] } else { ledger.stopped }
}

// Leaves out any running machine that can't be spared as well as the named one.
fn find_lenders(ledger: Ledger, request: Request, named: HolderId?) -> List<Lender> {
  claim are_idle_unless_running(ledger, result)

  counted_as_stopped = stopped_and_named(ledger, named)
  var lenders = List<Lender>()
  for id: HolderId, holder in ledger.station.holders {
    var spares = Map<Int, Count>()
    for name, _ in holder.parts {
      spare = request.spares.position(name) else continue
      if Count.of(ledger.left(id, name)) is some(count) { spares[spare] = count }
    }

    if spares.is_empty() { continue }
    standing: Standing = match holder.kind {
      :shelf => :shelf
      :machine if ledger.stopped.has(id) => :stopped
      :machine if id == named => :named
      :machine =>
        :donor(borrowing.borrowing_cost(ledger.station, counted_as_stopped, id) else continue)
    }

    lenders.push(Lender { holder: id, standing, spares })
  }

  lenders
}

fn Lender.candidate(self, station: Station) -> Candidate {
  var vital_supplies = List<(Int, Count)>()
  for at, service in station.services {
    if service.importance is not :vital { continue }
    if service.supplies.first_where(supply => supply.machine == @holder) is some(supply) {
      vital_supplies.push((at, supply.amount))
    }
  }

  Candidate { spares: @spares, vital_supplies }
}

// What one repair could draw on. `given` has the lenders that needn't be chosen, including a named
// one, and `candidates` the rest, in the problem's order.
pub data Shortlist { given: List<Lender>, candidates: List<Lender>, problem: Problem }

pub spec fn Shortlist.is_right(self, ledger: Ledger) -> Bool {
  are_idle_unless_running(ledger, @given) and are_idle_unless_running(ledger, @candidates)
}

// `named` is a running machine to draw on ahead of the others.
pub fn Shortlist.new(ledger: Ledger, request: Request, named: HolderId?) -> Shortlist {
  claim result.is_right(ledger)

  lenders = find_lenders(ledger, request, named)
  given = lenders.filter(lender => lender.standing is not :donor(_))

  // At the same cost, a wanted part comes before only substitutes, and then the file's order holds.
  candidates = lenders.filter(lender => lender.standing is :donor(_)).sorted_by(lender => {
    has_part = lender.spares.any((spare, _) => request.job.parts.has(request.spares.key_at(spare)))
    (lender.standing.rank(), not has_part)
  })

  var at_hand = List.filled(request.spares.size, i128(0))
  for lender in given {
    for spare, count in lender.spares { at_hand[spare] += count }
  }

  stopped = stopped_and_named(ledger, named)
  problem = Problem {
    wants: request.wants,
    at_hand,
    reserves: ledger.station.services.map(
      service => service.supply_without(stopped) - service.needs
    ),
    candidates: candidates.map(lender => lender.candidate(ledger.station)),
  }

  Shortlist { given, candidates, problem }
}

// Returns the lenders that finish the repair, and the pool of their spares.
pub fn Shortlist.choose(self) -> (List<Lender>, Pool)? {
  claim if result is some((lenders, _)) {
    every lender in lenders { @given.has(lender) or @candidates.has(lender) }
  }

  (positions, pool) = try @problem.choose()
  (@given + positions.map(at => @candidates[at]), pool)
}
