// Keeps track of what's stopped and what's left, as the repairs are planned one by one.
import ./jobs { Jobs }
import ./plan { Taking, count_taken, usable }
import ./station { HolderId, Station }

// `stopped` has the jobs file's machines and the donors so far. `taken` counts each spare that the
// repairs so far have taken from each place.
pub type Ledger {
  pub readonly station: read Station,
  pub readonly jobs: read Jobs,
  pub readonly stopped: List<HolderId>,
  taken: Map<(HolderId, Text), Int>,
}

pub fn Ledger.new(station: Station, jobs: Jobs) -> Ledger {
  Ledger { station, jobs, stopped: jobs.keys(), taken: Map() }
}

pub spec fn Ledger.gone(self, holder: HolderId, spare: Str) -> Int {
  @taken.get((holder, spare)) else 0
}

pub spec fn Ledger.is_within_stock(self) -> Bool {
  every holder: HolderId {
    every spare: Text {
      0 <= @gone(holder, spare) <= usable(@station, @jobs, holder, spare)
    }
  }
}

// Says whether all that these takings ask for is still there.
pub spec fn Ledger.can_give(self, takings: [Taking]) -> Bool {
  every holder: HolderId {
    every spare: Text {
      count_taken(takings, holder, spare)
        <= max(usable(@station, @jobs, holder, spare) - @gone(holder, spare), 0)
    }
  }
}

pub fn Ledger.left(self, holder: HolderId, spare: Str) -> Int {
  job = @jobs.get(holder)
  if job?.kind == :repair { return 0 }
  failed = job?.parts.get(spare) else 0
  @station.holders[holder].count(spare) - failed - (@taken.get((holder, spare)) else 0)
}

pub fn Ledger.record(edit self, donors: [HolderId], takings: [Taking]) {
  claim every holder: HolderId {
    every spare: Text {
      @gone(holder, spare) == (old self).gone(holder, spare) + count_taken(takings, holder, spare)
    }
  }

  @stopped.extend(donors)
  for each in takings {
    @taken.get_or_insert((each.holder, each.spare), 0) += each.count
  }
}
