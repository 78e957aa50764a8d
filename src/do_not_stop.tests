// When a plan says "Do not stop", worked out by hand and run through the real main.
import crc
import server/scenarios
import ./harness { example_station, expect_repair, printed }

const three_generators: Str = """
  service Drinking water
    vital
    needs 600 L/day
  service Power
    vital
    needs 110 kW
  service Heat
    vital
    needs 50 kW
  service Ventilation
    vital
    needs 1
  machine Melt pump
    supplies 900 to Drinking water
    2 x Bearing 6204
    1 x Belt A42
  machine Generator 1
    supplies 80 to Power
    supplies 30 to Heat
    1 x Belt A42
  machine Generator 2
    supplies 80 to Power
    supplies 30 to Heat
    2 x Bearing 6204
  machine Generator 3
    supplies 80 to Power
    supplies 30 to Heat
    1 x Injector
  machine Fan 1
    supplies 1 to Ventilation
    1 x Bearing 6204
  machine Fan 2
    supplies 1 to Ventilation
    1 x Bearing 6204
  machine Fan 3
    supplies 1 to Ventilation
    1 x Capacitor
  shelf Main store
    1 x Belt A42
    1 x Capacitor
  """

test "a named machine that's the last generator running gets Do not stop" with scenarios {
  jobs = "repair Generator 1\n  3 x Injector\n  borrow from Generator 2"
  plan = """
    Out of action: Generator 1

    Repair Generator 1 (Powerhouse)
      Do not stop: Generator 2 (needed for Power)
      CANNOT BE FINISHED. Take nothing for it.
      Injector - wanted: 3, to be had: 0

    With all these machines stopped:
      Power has 80 kW and needs 60
    """
  expect_repair(example_station.trim_end(), jobs, printed("Kestrel Ridge, edition 0f12a01c", plan))
}

test "a named machine gives way to a donor that it then has to cover for" with scenarios {
  jobs = "repair Melt pump\n  2 x Bearing 6204\n  1 x Belt A42\n  borrow from Generator 1"
  plan = """
    Out of action: Melt pump

    Repair Melt pump
      Do not stop: Generator 1 (needed for Power and Heat)
      Stop: Generator 2
      Bearing 6204 - wanted: 2
        Borrow: take 2 from Generator 2
      Belt A42 - wanted: 1
        Shelf: take 1 from Main store

    With all these machines stopped:
      Drinking water has 0 L/day and needs 600 - VITAL AND SHORT
      Power has 160 kW and needs 110
      Heat has 60 kW and needs 50
    """
  expect_repair(three_generators, jobs, printed("Edition 74ec2ed4", plan))
}

test "Do not stop counts a later repair's donors, even if shelves finish this one" with scenarios {
  jobs = """
    repair Fan 3
      1 x Capacitor
      borrow from Generator 3
    repair Melt pump
      2 x Bearing 6204
      borrow from Generator 2
    """
  plan = """
    Out of action: Melt pump, Fan 3

    Repair Fan 3
      Do not stop: Generator 3 (needed for Power and Heat)
      Capacitor - wanted: 1
        Shelf: take 1 from Main store

    Repair Melt pump
      Stop: Generator 2
      Bearing 6204 - wanted: 2
        Borrow: take 2 from Generator 2

    With all these machines stopped:
      Drinking water has 0 L/day and needs 600 - VITAL AND SHORT
      Power has 160 kW and needs 110
      Heat has 60 kW and needs 50
      Ventilation has 2 and needs 1
    """
  expect_repair(three_generators, jobs, printed("Edition 74ec2ed4", plan))
}

test "Do not stop wraps, and lists just the vital services left short, in the file's order"
    with scenarios {
  station = """
    service Water for the main building
      vital
      needs 1
    service Sauna
      costs 9
      needs 1
    service Air
      vital
      needs 1
    service Heat for the sleeping quarters
      vital
      needs 1
    service Fire main
      vital
      needs 2
    machine Pump
      supplies 1 to Water for the main building
      1 x Seal
    machine Fan
      supplies 1 to Air
      1 x Belt
    machine Boiler
      location Cellar
      supplies 2 to Fire main
      supplies 1 to Heat for the sleeping quarters
      supplies 1 to Air
      supplies 1 to Sauna
      supplies 1 to Water for the main building
      1 x Nozzle
    shelf Store
      1 x Seal
    """
  plan = """
    Out of action: Pump

    Repair Pump
      Do not stop: Boiler (needed for Water for the main building and Heat for the
      sleeping quarters and Fire main)
      Seal - wanted: 1
        Shelf: take 1 from Store

    With all these machines stopped:
      Water for the main building has 1 and needs 1
    """
  edition = crc.crc32(0, "{station}\n").hex(8)
  jobs = "repair Pump\n 1 x Seal\n borrow from boiler"
  expect_repair(station, jobs, printed("Edition {edition}", plan))
}

test "named machines are judged one at a time, so neither of two twins gets the line"
    with scenarios {
  station = """
    service Drinking water
      vital
      needs 600 L/day
    service Heat
      vital
      needs 90 kW
    service Power
      vital
      needs 60 kW
    machine Melt pump
      supplies 900 to Drinking water
      1 x Seal
    machine Boiler
      supplies 100 to Heat
      1 x Nozzle
    machine Generator 1
      supplies 60 to Power
      4 x Injector
    machine Generator 2
      supplies 60 to Power
      4 x Injector
    shelf Main store
      1 x Seal
      1 x Nozzle
    """
  jobs = """
    repair Melt pump
      1 x Seal
      borrow from Generator 1
    repair Boiler
      1 x Nozzle
      borrow from Generator 2
    """
  plan = """
    Out of action: Melt pump, Boiler

    Repair Melt pump
      Seal - wanted: 1
        Shelf: take 1 from Main store

    Repair Boiler
      Nozzle - wanted: 1
        Shelf: take 1 from Main store

    With all these machines stopped:
      Drinking water has 0 L/day and needs 600 - VITAL AND SHORT
      Heat has 0 kW and needs 90 - VITAL AND SHORT
    """
  expect_repair(station, jobs, printed("Edition 4de56645", plan))
}
