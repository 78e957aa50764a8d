// Chooses the machines to stop for one repair. Kinds of spare, services and candidates are numbered
// from 0.
import ./counting { Count }
import ./pool { Pool, Shortage, Want }

// A running machine, with how many it has of each useful spare, and what it supplies to each vital
// service.
pub data Candidate { spares: Map<Int, Count>, vital_supplies: List<(Int, Count)> }

pub data Problem {
  wants: List<Want>,
  // How many of each spare can be had without stopping any candidate.
  at_hand: List<i128>,
  // How much more each service gets than it needs.
  reserves: List<i128>,
  // The cheapest comes first, so the ordinary machines come before the vital ones.
  candidates: List<Candidate>,
}

fn Candidate.is_vital(self) -> Bool { not @vital_supplies.is_empty() }

fn Candidate.holds(self, spares: [Int]) -> i128 {
  spares.sum(spare => i128(@spares.get(spare) else 0))
}

fn Candidate.add_to(self, edit stock: List<i128>) {
  for spare, count in @spares { stock[spare] += count }
}

// Returns false, and changes nothing, if that would leave a vital service short.
fn Candidate.try_stop(self, edit reserves: List<i128>) -> Bool {
  if @vital_supplies.any(((service, amount)) => reserves[service] < amount) { return false }
  for (service, amount) in @vital_supplies { reserves[service] -= amount }
  true
}

fn Candidate.restart(self, edit reserves: List<i128>) {
  for (service, amount) in @vital_supplies { reserves[service] += amount }
}

// Returns false, and takes nothing out, if the repair can't do without this machine's spares.
fn Candidate.try_withdraw(self, edit pool: Pool) -> Bool {
  var withdrawn = List<(Int, Int)>()
  for spare, count in @spares {
    taken = pool.withdraw(spare, count)
    withdrawn.push((spare, taken))
    if taken < count {
      for (each, how_many) in withdrawn { pool.deposit(each, how_many) }
      return false
    }
  }

  true
}

// Ordinary machines are always safe to stop, so only the vital ones have to be searched. Returns
// those, and the stock with all the ordinary ones stopped.
fn Problem.split(self) -> ([Candidate], List<i128>) {
  ordinary = @candidates.count(candidate => not candidate.is_vital())
  var stock = copy @at_hand
  for candidate in @candidates[..ordinary] { candidate.add_to(edit stock) }
  (@candidates[ordinary..], stock)
}

// A group of spares, of which the vital donors have to give `lacking` between them. `gives` has how
// many each vital machine holds, and `most_before` the most that any one cheaper machine does.
type Bottleneck { lacking: i128, gives: List<i128>, most_before: List<i128> }

// Says whether these machines must fall short, even with `more` of those before `end`.
fn Bottleneck.rules_out(self, chosen: [Int], end: Int, more: Int) -> Bool {
  chosen.sum(at => @gives[at]) + @most_before[end] * more < @lacking
}

// Working out whether a set finishes the repair is slow. So each set that doesn't leaves behind its
// bottleneck, which rules out most others with a few additions.
type Search {
  wants: [Want],
  vital: [Candidate],
  stock: List<i128>,
  reserves: List<i128>,
  chosen: List<Int> = [],
  bottlenecks: List<Bottleneck> = [],
}

fn Search.bottleneck(self, short: Set<Int>) -> Bottleneck {
  needed = @wants.sum(want => {
    if want.spares.all(spare => short.has(spare)) { i128(want.count) } else { i128(0) }
  })

  spares = short.keys()
  gives = @vital.map(candidate => candidate.holds(spares))
  var most_before: List<i128> = [0]
  for at, count in gives { most_before.push(max(most_before[at], count)) }
  Bottleneck { lacking: needed - spares.sum(spare => @stock[spare]), gives, most_before }
}

// Returns the pool of these vital machines and all the ordinary ones, if they finish the repair.
fn Search.try_set(edit self, machines: [Int]) -> Pool? {
  var stock = copy @stock
  for at in machines { @vital[at].add_to(edit stock) }
  Pool(@wants, stock) catch Shortage { spares } {
    @bottlenecks.push(@bottleneck(spares))
    return none
  }
}

// Adds `more` of the machines before `end` to those chosen, keeping the dearest as cheap as it can
// be, and then the next. If no safe way finishes the repair, it leaves the choice as it was.
fn Search.extend(edit self, end: Int, more: Int) -> Pool? {
  if @bottlenecks.any(bottleneck => bottleneck.rules_out(@chosen, end, more)) { return none }
  if more == 0 { return @try_set(@chosen) }
  for dearest in more - 1..end {
    if not @vital[dearest].try_stop(edit @reserves) { continue }
    @chosen.push(dearest)
    if @extend(dearest, more - 1) is some(pool) { return pool }
    _ = @chosen.pop()
    @vital[dearest].restart(edit @reserves)
  }

  none
}

pub fn Problem.needs_no_donor(self) -> Bool {
  _ = Pool(@wants, @at_hand) catch Shortage { .. } { return false }
  true
}

// Returns the best safe set of candidates that finishes the repair, cheapest first, and the pool of
// their spares and those at hand.
pub fn Problem.choose(self) -> (List<Int>, Pool)? {
  (vital, stock) = @split()
  var search = Search { wants: @wants, vital, stock, reserves: @reserves }

  // If the parts just aren't there, this saves trying every set.
  _ = try search.try_set(List.filled_by(vital.size, at => at))

  ordinary = @candidates.size - vital.size
  for size in 0..=vital.size {
    var pool = search.extend(vital.size, size) else continue
    var chosen = search.chosen.map(at => ordinary + at)

    // Doing without a machine is worth stopping any number of cheaper ones.
    for at in reverse 0..ordinary {
      if not @candidates[at].try_withdraw(edit pool) { chosen.push(at) }
    }

    return (chosen.reversed(), pool)
  }

  none
}

// Looks for the safe set that gives the most of each want. All the wants are searched together, so
// that each set's safety is only tested once.
type Survey {
  vital: [Candidate],
  reserves: List<i128>,
  // For each vital machine and each want, what it holds, and what it and all later ones hold.
  gives: List<List<i128>>,
  gives_from: List<List<i128>>,
  wanted: List<Count>,
  most: List<Int>,
}

// `totals` has some of the wants, each with what the machines that are stopped so far give it. This
// tries adding each set of the machines from `start` on.
fn Survey.explore(edit self, start: Int, take totals: List<(Int, i128)>) {
  for (want, total) in totals {
    @most[want] = max(@most[want], Int(min(total, @wanted[want])))
  }

  for at in start..@vital.size {
    totals.retain(((want, total)) => {
      min(total + @gives_from[at][want], @wanted[want]) > @most[want]
    })

    if totals.is_empty() { return }
    if not @vital[at].try_stop(edit @reserves) { continue }
    helped = totals.filter_map(((want, total)) => {
      if @gives[at][want] > 0 { (want, total + @gives[at][want]) } else { none }
    })

    @explore(at + 1, helped)
    @vital[at].restart(edit @reserves)
  }
}

// Returns the most of each want, up to its count, that could safely be had if it were the only one.
pub fn Problem.most_to_be_had(self) -> List<Int> {
  (vital, stock) = @split()
  gives = vital.map(candidate => @wants.map(want => candidate.holds(want.spares)))
  var gives_from = copy gives
  for at in reverse 1..vital.size {
    for want in 0..@wants.size { gives_from[at - 1][want] += gives_from[at][want] }
  }

  var survey = Survey {
    vital,
    reserves: @reserves,
    gives,
    gives_from,
    wanted: @wants.map(want => want.count),
    most: List.filled(@wants.size, 0),
  }

  survey.explore(
    0,
    List.filled_by(@wants.size, at => (at, @wants[at].spares.sum(spare => stock[spare]))),
  )
  survey.most
}
