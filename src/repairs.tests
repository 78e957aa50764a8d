// Repairs that name no donor, worked out by hand and run through the real main.
import crc
import server/scenarios { CommandResult }
import ./harness { expect_repair, printed }

const cape_harrow: Str = """
  station Cape Harrow
  service Drinking water
    vital
    needs 1200 L/day
  service Laundry
    needs 1
    costs 3
  service Workshop air
    needs 1
    costs 5
  service Snow clearing
    needs 1
    costs 8
  assembly Motor
    2 x Bearing 6204
    1 x Capacitor
  machine Melt pump
    location Tank room
    supplies 1500 to Drinking water
    2 x Motor
    1 x Level switch
  machine Loader
    supplies 1 to Snow clearing
    4 x Bearing 6204
  machine Compressor
    supplies 1 to Workshop air
    1 x Motor
  machine Washer
    location Laundry
    supplies 1 to Laundry
    1 x Motor
  shelf Main store
    location Corridor
    1 x Bearing 6204 sealed
  substitute Bearing 6204 sealed
    replaces Bearing 6204
  """

test "two cheap donors are stopped in place of one dear one" with scenarios {
  jobs =
    "# Flooded overnight.\nrepair melt pump\n  1 x Motor\n  2 x Bearing 6204   # the other motor's"
  plan = """
    Out of action: Melt pump

    Repair Melt pump (Tank room)
      Stop: Compressor, Washer
      Bearing 6204 - wanted: 4
        Shelf: take 1 from Main store (Corridor)
          Substitute: Bearing 6204 sealed
        Borrow: take 2 from Washer (Laundry)
        Borrow: take 1 from Compressor
      Capacitor - wanted: 1
        Borrow: take 1 from Washer (Laundry)

    With all these machines stopped:
      Drinking water has 0 L/day and needs 1200 - VITAL AND SHORT
      Laundry has 0 and needs 1 - short
      Workshop air has 0 and needs 1 - short
    """
  expect_repair(cape_harrow, jobs, printed("Cape Harrow, edition 88b33107", plan))
}

test "a cheap donor isn't stopped if a dearer one is needed and has enough" with scenarios {
  station = """
    service Heat
      vital
      needs 90 kW
    service Laundry
      needs 1
      costs 3
    service Workshop air
      needs 1
      costs 5
    machine Boiler
      supplies 100 to Heat
      1 x Bearing 6204
      1 x Belt A42
    machine Washer
      supplies 1 to Laundry
      1 x Bearing 6204
    machine Compressor
      supplies 1 to Workshop air
      1 x Bearing 6204
      1 x Belt A42
    """
  jobs = "repair Boiler\n  1 x Belt A42\n  1 x Bearing 6204"
  plan = """
    Out of action: Boiler

    Repair Boiler
      Stop: Compressor
      Bearing 6204 - wanted: 1
        Borrow: take 1 from Compressor
      Belt A42 - wanted: 1
        Borrow: take 1 from Compressor

    With all these machines stopped:
      Heat has 0 kW and needs 90 - VITAL AND SHORT
      Workshop air has 0 and needs 1 - short
    """
  expect_repair(station, jobs, printed("Edition b027ccdf", plan))
}

test "one vital donor is stopped in place of two" with scenarios {
  station = """
    service Drinking water
      vital
      needs 600 L/day
    service Heat
      vital
      needs 90 kW
    machine Melt pump
      supplies 900 to Drinking water
      1 x Bearing 6204
      1 x Capacitor
    machine Heater
      supplies 30 to Heat
      1 x Bearing 6204
    machine Boiler 1
      supplies 70 to Heat
      1 x Bearing 6204
      1 x Capacitor
    machine Boiler 2
      supplies 70 to Heat
      1 x Bearing 6204
      1 x Capacitor
    """
  jobs = "repair Melt pump\n  1 x Bearing 6204\n  1 x Capacitor"
  plan = """
    Out of action: Melt pump

    Repair Melt pump
      Stop: Boiler 1
      Bearing 6204 - wanted: 1
        Borrow: take 1 from Boiler 1
      Capacitor - wanted: 1
        Borrow: take 1 from Boiler 1

    With all these machines stopped:
      Drinking water has 0 L/day and needs 600 - VITAL AND SHORT
      Heat has 100 kW and needs 90
    """
  expect_repair(station, jobs, printed("Edition 89f57d94", plan))
}

test "a machine that's down gives up the parts that haven't failed" with scenarios {
  station = """
    service Heat
      vital
      needs 90 kW
    service Sauna
      needs 1
      costs 0
    machine Sauna stove
      supplies 1 to Sauna
      1 x Igniter
      1 x Nozzle
    machine Boiler 1
      supplies 70 to Heat
      1 x Igniter
      2 x Nozzle
    machine Boiler 2
      supplies 70 to Heat
      1 x Igniter
      2 x Nozzle
    machine Boiler 3
      supplies 70 to Heat
      1 x Igniter
      2 x Nozzle
    """
  jobs = "repair Boiler 1\n  1 x Igniter\n  2 x Nozzle\ndown Boiler 2\n  1 x Nozzle"
  plan = """
    Out of action: Boiler 1, Boiler 2

    Repair Boiler 1
      Stop: Sauna stove
      Igniter - wanted: 1
        Borrow: take 1 from Boiler 2
      Nozzle - wanted: 2
        Borrow: take 1 from Boiler 2
        Borrow: take 1 from Sauna stove

    With all these machines stopped:
      Heat has 70 kW and needs 90 - VITAL AND SHORT
      Sauna has 0 and needs 1 - short
    """
  expect_repair(station, jobs, printed("Edition 989167dd", plan))
}

test "a spare is kept back for the part that has no other" with scenarios {
  station = """
    service Power
      vital
      needs 60 kW
    service Laundry
      needs 1
      costs 3
    machine Generator
      supplies 80 to Power
      2 x Hose 19
      1 x Hose 19 fuel
    machine Washer
      supplies 1 to Laundry
      3 x Hose 19
    shelf Store
      2 x Hose 19 armoured
    substitute Hose 19 armoured
      replaces Hose 19
      replaces Hose 19 fuel
    substitute Hose 19 fuel
      replaces Hose 19
    """
  jobs = "repair Generator\n  2 x Hose 19\n  1 x Hose 19 fuel"
  plan = """
    Out of action: Generator

    Repair Generator
      Stop: Washer
      Hose 19 - wanted: 2
        Shelf: take 1 from Store
          Substitute: Hose 19 armoured
        Borrow: take 1 from Washer
      Hose 19 fuel - wanted: 1
        Shelf: take 1 from Store
          Substitute: Hose 19 armoured

    With all these machines stopped:
      Power has 0 kW and needs 60 - VITAL AND SHORT
      Laundry has 0 and needs 1 - short
    """
  expect_repair(station, jobs, printed("Edition 6068ac72", plan))
}

test "a later repair uses what an earlier one left, and its donor" with scenarios {
  station = """
    service Drinking water
      vital
      needs 600 L/day
    service Heat
      vital
      needs 90 kW
    service Laundry
      needs 1
      costs 3
    service Workshop air
      needs 1
      costs 5
    machine Boiler
      supplies 100 to Heat
      2 x Bearing 6204
      1 x Belt A42
    machine Melt pump
      supplies 900 to Drinking water
      2 x Bearing 6204
      1 x Belt A42
    machine Washer
      supplies 1 to Laundry
      2 x Bearing 6204
    machine Compressor
      supplies 1 to Workshop air
      2 x Bearing 6204
      1 x Belt A42
    shelf Store
      2 x Bearing 6204
    """
  jobs = "repair Melt pump\n  1 x Bearing 6204\n  1 x Belt A42\nrepair Boiler\n  2 x Bearing 6204"
  plan = """
    Out of action: Boiler, Melt pump

    Repair Melt pump
      Stop: Compressor
      Bearing 6204 - wanted: 1
        Shelf: take 1 from Store
      Belt A42 - wanted: 1
        Borrow: take 1 from Compressor

    Repair Boiler
      Bearing 6204 - wanted: 2
        Shelf: take 1 from Store
        Borrow: take 1 from Compressor

    With all these machines stopped:
      Drinking water has 0 L/day and needs 600 - VITAL AND SHORT
      Heat has 0 kW and needs 90 - VITAL AND SHORT
      Workshop air has 0 and needs 1 - short
    """
  expect_repair(station, jobs, printed("Edition a26ee572", plan))
}

test "a repair that can't be finished leaves its spares for the next" with scenarios {
  station = """
    service Power
      vital
      needs 100 kW
    service Drinking water
      vital
      needs 600 L/day
    machine Generator 1
      supplies 50 to Power
      4 x Injector
      1 x Belt A42
    machine Generator 2
      supplies 50 to Power
      2 x Injector
    machine Generator 3
      supplies 50 to Power
      2 x Injector
    machine Generator 4
      supplies 50 to Power
      2 x Injector
    machine Melt pump
      supplies 900 to Drinking water
      1 x Belt A42
    shelf Store
      1 x Injector
      1 x Belt A42
    """
  jobs = "repair Generator 1\n  4 x Injector\n  1 x Belt A42\nrepair Melt pump\n  1 x Belt A42"
  plan = """
    Out of action: Generator 1, Melt pump

    Repair Generator 1
      CANNOT BE FINISHED. Take nothing for it.
      Belt A42 - wanted: 1, to be had: 1
      Injector - wanted: 4, to be had: 3

    Repair Melt pump
      Belt A42 - wanted: 1
        Shelf: take 1 from Store

    With all these machines stopped:
      Power has 150 kW and needs 100
      Drinking water has 0 L/day and needs 600 - VITAL AND SHORT
    """
  expect_repair(station, jobs, printed("Edition 4c59bb8e", plan))
}

test "more of a part than is fitted is refused, counting those in an assembly" with scenarios {
  stderr = "jobs.txt:3: this makes 5 of \"Bearing 6204\", but Melt pump has 4\n"
  jobs = "repair Melt pump\n  1 x Motor\n  3 x Bearing 6204"
  expect_repair(cape_harrow, jobs, CommandResult { exit_code: 1, stderr })
}

test "long lines wrap as on the other pages" with scenarios {
  name = "Pump in the cellar under the old meteorological observatory"
  station = """
    service Water
      vital
      needs 1
    machine {name}
      supplies 1 to Water
      2 x Seal
    machine Spare {name}
      1 x Seal
    machine Other {name}
      1 x Seal
    machine Sled
    """
  plan = """
    Out of action: {name},
    Sled

    Repair {name}
      Stop: Spare {name},
      Other {name}
      Seal - wanted: 2
        Borrow: take 1 from Spare Pump in the cellar under the old meteorological
        observatory
        Borrow: take 1 from Other Pump in the cellar under the old meteorological
        observatory

    With all these machines stopped:
      Water has 0 and needs 1 - VITAL AND SHORT
    """
  edition = crc.crc32(0, "{station}\n").hex(8)
  warnings = ["Spare {name}", "Other {name}", "Sled"].map(machine => {
    "station.txt: warning: {machine} supplies no service, so stopping it counts as free\n"
  })

  expected = CommandResult { ..printed("Edition {edition}", plan), stderr: warnings.join("") }
  expect_repair(station, "down Sled\nrepair {name}\n 2 x Seal", expected)
}
