import ./reading

const pumps = """
  service Water
    vital
    needs 1
  service Laundry
    needs 1
    costs 3
  substitute Packing
    replaces Seal
  machine Pump
    supplies 1 to Water
    9 x Seal
  machine Twin
    supplies 1 to Water
    9 x Seal

  """

// Returns a line for each repair, at a station that has the two pumps and these other places.
fn planned(places: Str, jobs_file: Str) -> List<Text> {
  station = reading.parse(pumps + places)
  make_plan(station, jobs.parse(jobs_file, station).jobs).repairs.map(repair => {
    match repair.outcome {
      :finished(machines, takings) => {
        stops = machines.map(id => "stop {station.holders[id].name}")
        takes =
          takings.map(each => "{each.count} {each.spare} from {station.holders[each.holder].name}")
        (stops + takes).join(", ")
      }
      :impossible(prospects) =>
        prospects.map(each => "only {each.to_be_had} {each.part}").join(", ")
    }
  })
}

test "shelves come first, then stopped machines, and then new donors by cost" {
  places = """
    machine Washer
      supplies 1 to Laundry
      2 x Seal
    machine Scrap
      1 x Packing
    machine Sled
      1 x Packing
    machine Drill
      2 x Seal
    shelf Hut
      1 x Packing
    shelf Store
      1 x Seal
    """
  expect planned(places, "repair Pump\n 7 x Seal\ndown Drill\n 1 x Seal\ndown Sled") == [
    "stop Scrap, stop Washer, 1 Seal from Store, 1 Packing from Hut, 1 Seal from Drill, "
      + "1 Packing from Sled, 1 Packing from Scrap, 2 Seal from Washer",
  ]
}

test "at the same cost, a donor with the part itself is preferred, and then the earlier one" {
  expect planned(
    "machine A\n 1 x Packing\nmachine B\n 1 x Seal\nmachine C\n 1 x Seal",
    "repair Pump\n 1 x Seal",
  ) == ["stop B, 1 Seal from B"]
}

test "what one repair takes is gone, and a machine under repair is never a source" {
  expect planned("machine A\n 3 x Seal", "repair Twin\n 2 x Seal\nrepair Pump\n 2 x Seal")
    == ["stop A, 2 Seal from A", "only 1 Seal"]
}

test "a repair that can't be finished takes nothing and stops nothing" {
  expect planned("machine A\n 3 x Seal", "repair Twin\n 4 x Seal\nrepair Pump\n 3 x Seal")
    == ["only 3 Seal", "stop A, 3 Seal from A"]
}

test "an earlier repair's donor counts as stopped when the next is costed" {
  places = """
    machine A
      supplies 1 to Laundry
      1 x Seal
    machine B
      supplies 1 to Laundry
      1 x Seal
    machine C
      1 x Seal
    """
  expect planned(places, "repair Pump\n 1 x Seal\nrepair Twin\n 1 x Seal")
    == ["stop A, 1 Seal from A", "stop C, 1 Seal from C"]
}

test "the check on a set of donors rejects one that leaves a vital service short" {
  station = reading.parse(pumps + "machine Washer\n supplies 1 to Laundry")
  [pump, twin, washer] =
    List.filled_by(3, at => HolderId.at(station.holders, at)) else panic("there are three machines")
  expect is_safe(station, [], [twin, washer]) and is_safe(station, [pump, twin], [washer])
  expect not is_safe(station, [pump], [twin]) and not is_safe(station, [], [pump, twin])
}
