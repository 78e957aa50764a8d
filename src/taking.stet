// Decides how many of which spare each of a repair's chosen lenders gives.
import ./counting { Count }
import ./ledger { Ledger }
import ./lenders { Lender }
import ./plan { Taking, are_all_the_parts, count_given, count_taken }
import ./pool { Pool }
import ./request { Request }
import ./station { HolderId }

// Lists the places and spares to draw one part from, in order. Ties are as on the cards.
fn offers_for(request: Request, want: Int, lenders: [Lender]) -> List<(HolderId, Int)> {
  require 0 <= want < request.wants.size
  claim every offer in result {
    request.wants[want].spares.has(offer.1) and any lender in lenders { lender.holder == offer.0 }
  }

  var offers = List<(Int, Int)>()
  for at, lender in lenders {
    for spare in request.wants[want].spares {
      if lender.spares.has(spare) { offers.push((at, spare)) }
    }
  }

  offers.sort_by(((at, spare)) => {
    (
      lenders[at].standing.rank(),
      request.spares.key_at(spare) != request.parts[want],
      lenders[at].holder,
    )
  })

  offers.map(((at, spare)) => (lenders[at].holder, spare))
}

spec fn is_tally_of(taken: Map<(HolderId, Text), Int>, takings: [Taking]) -> Bool {
  every holder: HolderId {
    every spare: Text {
      (taken.get((holder, spare)) else 0) == count_taken(takings, holder, spare)
    }
  }
}

// Works out what to take from each lender, and leaves the ledger as it is. `pool` has just the
// spares of these lenders, and keeps back what the later parts need.
pub fn share_out(
  ledger: Ledger,
  request: Request,
  lenders: [Lender],
  take pool: Pool,
) -> List<Taking> {
  proved require request.is_right(ledger.station)
  claim are_all_the_parts(ledger.station, request.job, result)
  claim every each in result {
    any lender in lenders { lender.holder == each.holder }
  }

  claim ledger.can_give(result)

  // A spare may fit several parts, so `taken` counts what this repair has had of each so far.
  var takings = List<Taking>(), taken = Map<(HolderId, Text), Int>()
  for at, part in request.parts {
    invariant is_tally_of(taken, takings) and ledger.can_give(takings)
    invariant every each: Text {
      count_given(takings, each)
        == if request.parts[..at].has(each) { request.job.parts.get(each) else 0 } else { 0 }
    }

    spec earlier = takings
    pool.release(at)

    // Once the later parts need the rest of a spare, there's no use in asking for it elsewhere.
    var lacking: Int = request.wants[at].count, kept_back = Set<Int>()
    for (holder, number) in offers_for(request, at, lenders) {
      invariant is_tally_of(taken, takings) and ledger.can_give(takings)
      invariant lacking >= 0 and every each: Text {
        count_given(takings, each) - count_given(earlier, each)
          == if each == part { request.wants[at].count - lacking } else { 0 }
      }

      if kept_back.has(number) { continue }
      spare = request.spares.key_at(number)
      asked = min(lacking, ledger.left(holder, spare) - (taken.get((holder, spare)) else 0))
      given = pool.withdraw(number, asked)
      if given < asked { kept_back.add(number) }
      count = Count.of(given) else continue
      taken.get_or_insert((holder, spare), 0) += count
      takings.push(Taking { part, holder, spare, count })
      lacking -= count
      if lacking == 0 { break }
    }

    if lacking > 0 { panic("the chosen donors can finish the repair") }
  }

  takings
}
