import ./reading

const pumps = """
  service Water
    vital
    needs 1
  service Laundry
    needs 1
    costs 3
  substitute Packing
    replaces Seal
  machine Pump
    supplies 1 to Water
    9 x Seal
  machine Twin
    supplies 1 to Water
    9 x Seal

  """

// Returns a line for each repair, at a station that has the two pumps and these other places.
fn planned(places: Str, jobs_file: Str) -> List<Text> {
  station = reading.parse(pumps + places)
  make_plan(station, jobs.parse(jobs_file, station).jobs).repairs.map(repair => {
    match repair.outcome {
      :finished(machines, takings) => {
        stops = machines.map(id => "stop {station.holders[id].name}")
        takes =
          takings.map(each => "{each.count} {each.spare} from {station.holders[each.holder].name}")
        (stops + takes).join(", ")
      }
      :impossible(prospects) =>
        prospects.map(each => "only {each.to_be_had} {each.part}").join(", ")
    }
  })
}

test "shelves come first, then stopped machines, and then new donors by cost" {
  places = """
    machine Washer
      supplies 1 to Laundry
      2 x Seal
    machine Scrap
      1 x Packing
    machine Sled
      1 x Packing
    machine Drill
      2 x Seal
    shelf Hut
      1 x Packing
    shelf Store
      1 x Seal
    """
  expect planned(places, "repair Pump\n 7 x Seal\ndown Drill\n 1 x Seal\ndown Sled") == [
    "stop Scrap, stop Washer, 1 Seal from Store, 1 Packing from Hut, 1 Seal from Drill, "
      + "1 Packing from Sled, 1 Packing from Scrap, 2 Seal from Washer",
  ]
}

test "at the same cost, a donor with the part itself is preferred, and then the earlier one" {
  expect planned(
    "machine A\n 1 x Packing\nmachine B\n 1 x Seal\nmachine C\n 1 x Seal",
    "repair Pump\n 1 x Seal",
  ) == ["stop B, 1 Seal from B"]
}

test "what one repair takes is gone, and a machine under repair is never a source" {
  expect planned("machine A\n 3 x Seal", "repair Twin\n 2 x Seal\nrepair Pump\n 2 x Seal")
    == ["stop A, 2 Seal from A", "only 1 Seal"]
}

test "a repair that can't be finished takes nothing and stops nothing" {
  expect planned("machine A\n 3 x Seal", "repair Twin\n 4 x Seal\nrepair Pump\n 3 x Seal")
    == ["only 3 Seal", "stop A, 3 Seal from A"]
}

test "an earlier repair's donor counts as stopped when the next is costed" {
  places = """
    machine A
      supplies 1 to Laundry
      1 x Seal
    machine B
      supplies 1 to Laundry
      1 x Seal
    machine C
      1 x Seal
    """
  expect planned(places, "repair Pump\n 1 x Seal\nrepair Twin\n 1 x Seal")
    == ["stop A, 1 Seal from A", "stop C, 1 Seal from C"]
}

const washers = """
  machine Washer 1
    supplies 1 to Laundry
    1 x Seal
  machine Washer 2
    supplies 1 to Laundry
    1 x Packing
  machine Scrap
    1 x Packing

  """

test "a named donor is drawn on first, and counts as stopped when the others are costed" {
  expect planned(washers, "repair Pump\n 2 x Seal")
    == ["stop Washer 1, stop Washer 2, 1 Seal from Washer 1, 1 Packing from Washer 2"]
  expect planned(washers, "repair Pump\n 2 x Seal\n borrow from Washer 2")
    == ["stop Washer 2, stop Scrap, 1 Packing from Washer 2, 1 Packing from Scrap"]
}

test "a named machine that gives nothing sways neither its own repair's donors nor a later one's" {
  places = """
    machine Washer 1
      supplies 1 to Laundry
      1 x Seal
    machine Washer 2
      supplies 1 to Laundry
    machine A
      1 x Seal
    machine B
      1 x Seal
    """
  expect planned(places, "repair Pump\n 1 x Seal\n borrow from Washer 2\nrepair Twin\n 1 x Seal")
    == ["stop Washer 1, 1 Seal from Washer 1", "stop A, 1 Seal from A"]
}

test "a named machine whose useful parts the shelves cover sways no donor" {
  places = """
    machine Well
      supplies 1 to Water
      1 x Belt
      1 x Gasket
    machine Washer 1
      supplies 1 to Laundry
      1 x Belt
    machine Washer 2
      supplies 1 to Laundry
      1 x Gasket
    machine Scrap
      1 x Gasket
    shelf Store
      1 x Belt
    """
  expect planned(places, "repair Well\n 1 x Belt\n 1 x Gasket\n borrow from Washer 1")
    == ["stop Washer 2, 1 Belt from Store, 1 Gasket from Washer 2"]
}

test "naming an earlier repair's donor doesn't move it ahead of other stopped machines" {
  places = "machine A\n 2 x Seal\n 1 x Packing\nmachine B\n 2 x Seal\n 1 x Packing"
  expect planned(places, "repair Pump\n 4 x Seal\nrepair Twin\n 1 x Seal\n borrow from B")
    == ["stop A, stop B, 2 Seal from A, 2 Seal from B", "1 Packing from A"]
}

// With the washer's seal to be had, the gasket would be given the one packing.
test "a named machine isn't stopped if the shelves are enough, however they're shared out" {
  places = """
    machine Well
      supplies 1 to Water
      1 x Gasket
      1 x Seal
    machine Washer
      1 x Seal
    shelf Hut
      1 x Packing
    shelf Store
      1 x Cork
    substitute Packing
      replaces Gasket
    substitute Cork
      replaces Gasket
    """
  expect planned(places, "repair Well\n 1 x Gasket\n 1 x Seal\n borrow from Washer")
    == ["1 Cork from Store, 1 Packing from Hut"]
}

test "a named machine is passed over if a vital service can't spare it" {
  expect planned("machine A\n 1 x Seal", "repair Pump\n 1 x Seal\n borrow from Twin")
    == ["stop A, 1 Seal from A"]
  expect planned("machine A\n 1 x Seal", "repair Pump\n 2 x Seal\n borrow from Twin")
    == ["only 1 Seal"]
}

test "a named machine is passed over if only donors without it can safely finish the repair" {
  third = "machine Third\n supplies 1 to Water\n 1 x Seal"
  expect planned(third, "repair Pump\n 1 x Seal\n borrow from Third")
    == ["stop Third, 1 Seal from Third"]
  expect planned(third, "repair Pump\n 2 x Seal\n borrow from Third")
    == ["stop Twin, 2 Seal from Twin"]
}

test "the check on a set of donors rejects one that leaves a vital service short" {
  station = reading.parse(pumps + "machine Washer\n supplies 1 to Laundry")
  [pump, twin, washer] =
    List.filled_by(3, at => HolderId.at(station.holders, at)) else panic("there are three machines")
  expect is_safe(station, [], [twin, washer]) and is_safe(station, [pump, twin], [washer])
  expect not is_safe(station, [pump], [twin]) and not is_safe(station, [], [pump, twin])
}
