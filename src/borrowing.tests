import ./reading

const services = """
  service Water
    vital
    needs 1
  service Power
    vital
    needs 60 kW
  service Laundry
    needs 1
    costs 3
  service Sauna
    needs 1
    costs 2
  """

// The first machines are the stopped ones, and the next is the donor.
fn cost_among(machines: [[Str]], stopped: Size = 1) -> Cost? {
  var text = copy services
  for number, supplies in machines {
    text.add("\nmachine M{number}")
    for supply in supplies { text.add("\n  supplies {supply}") }
  }

  station = reading.parse(text)
  ids = List.filled_by(machines.size, at => HolderId.at(station.holders, at))
  borrowing_cost(station, ids[..stopped], ids[stopped])
}

const pump: [Str] = ["1 to Water"]

test "a donor may leave a vital service exactly what it needs, but no less" {
  expect cost_among([pump, ["80 to Power"], ["60 to Power"]]) == :reserve(100, 0)
  expect cost_among([pump, ["80 to Power"], ["59 to Power"]]) is none
  expect cost_among([pump, ["80 to Power"]]) is none
}

test "the broken machine doesn't count as a backup for its donor" {
  expect cost_among([pump, pump]) is none
  expect cost_among([pump, pump, pump]) == :reserve(100, 0)
}

test "no stopped machine counts as a backup" {
  expect cost_among([pump, pump, pump], stopped: 2) is none
  expect cost_among([pump, pump, pump, pump], stopped: 2) == :reserve(100, 0)
  expect cost_among([pump, ["1 to Sauna"], ["1 to Sauna"]], stopped: 2) == :comfort(2)
}

test "a shortage that the donor has no part in doesn't rule it out" {
  expect cost_among([pump, []]) == :comfort(0)
}

test "the cost adds up the ordinary services that the donor leaves short" {
  expect cost_among([pump, ["1 to Laundry", "1 to Sauna"]]) == :comfort(5)
  expect cost_among([pump, ["1 to Laundry", "1 to Sauna"], ["1 to Laundry"]]) == :comfort(2)
}

test "a donor to several vital services is judged by the tightest" {
  donor: [Str] = ["1 to Water", "80 to Power", "1 to Sauna"]
  expect cost_among([pump, donor, ["3 to Water", "90 to Power"]]) == :reserve(150, 2)
  expect cost_among([pump, donor, ["3 to Water"]]) is none
}

test "the largest amounts add up without overflow" {
  huge: [Str] = ["9223372036854775807 to Water"]
  expect cost_among([huge, huge, huge, huge]) == :reserve(i128(Int.max_value()) * 200, 0)
}

test "shelves are cheapest, then comforts, and then the deepest reserves" {
  costs: List<Cost> = [
    :shelf,
    :comfort(0),
    :comfort(99),
    :reserve(200, 9),
    :reserve(100, 0),
    :reserve(100, 1),
  ]
  expect costs.reversed().sorted_by(cost => cost.rank()) == costs
}
