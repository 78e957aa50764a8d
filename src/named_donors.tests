// Repairs with a `borrow from` line, worked out by hand and run through the real main.
import server/scenarios { CommandResult }
import ./harness { expect_repair, printed }

const three_boilers: Str = """
  station Cape Harrow
  service Drinking water
    vital
    needs 1200 L/day
  service Heat
    vital
    needs 90 kW
  service Laundry
    needs 1
    costs 3
  service Baking
    needs 1
    costs 2
  service Workshop air
    needs 1
    costs 5
  machine Melt pump
    location Tank room
    supplies 1500 to Drinking water
    4 x Bearing 6204
    1 x Shaft seal
    1 x Level switch
  machine Boiler 1
    supplies 100 to Heat
    2 x Bearing 6204
    1 x Nozzle
  machine Boiler 2
    supplies 100 to Heat
    2 x Bearing 6204
    1 x Nozzle
  machine Boiler 3
    location Emergency hut
    supplies 100 to Heat
    2 x Bearing 6204
    1 x Nozzle
  machine Washer
    supplies 1 to Laundry
    1 x Bearing 6204
    1 x Level switch
  machine Mixer
    supplies 1 to Baking
    1 x Bearing 6204
  machine Compressor
    location Workshop
    supplies 1 to Workshop air
    2 x Bearing 6204
  shelf Main store
    1 x Bearing 6204
  """

test "a named donor is stopped in place of cheaper ones" with scenarios {
  jobs = "repair Melt pump\n  3 x Bearing 6204\n  borrow from Compressor"
  plan = """
    Out of action: Melt pump

    Repair Melt pump (Tank room)
      Stop: Compressor
      Bearing 6204 - wanted: 3
        Shelf: take 1 from Main store
        Borrow: take 2 from Compressor (Workshop)

    With all these machines stopped:
      Drinking water has 0 L/day and needs 1200 - VITAL AND SHORT
      Workshop air has 0 and needs 1 - short
    """
  expect_repair(three_boilers, jobs, printed("Cape Harrow, edition 363281ce", plan))
}

test "further donors are chosen with the named one counted as stopped" with scenarios {
  station = """
    service Drinking water
      vital
      needs 600 L/day
    service Laundry
      needs 1
      costs 3
    service Baking
      needs 1
      costs 2
    service Snow clearing
      needs 1
      costs 8
    machine Melt pump
      supplies 900 to Drinking water
      3 x Bearing 6204
    machine Mixer
      supplies 1 to Baking
      2 x Bearing 6204
    machine Washer 1
      supplies 1 to Laundry
      2 x Bearing 6204
    machine Washer 2
      supplies 1 to Laundry
      1 x Bearing 6204 sealed
    machine Snow blower
      supplies 1 to Snow clearing
      2 x Bearing 6204 sealed
    substitute Bearing 6204 sealed
      replaces Bearing 6204
    """
  jobs = """
    repair Melt pump
      2 x Bearing 6204
      borrow from washer  2   # due for an overhaul
      1 x Bearing 6204
    down Snow blower
      1 x Bearing 6204 sealed
    """
  plan = """
    Out of action: Melt pump, Snow blower

    Repair Melt pump
      Stop: Mixer, Washer 2
      Bearing 6204 - wanted: 3
        Borrow: take 1 from Snow blower
          Substitute: Bearing 6204 sealed
        Borrow: take 1 from Washer 2
          Substitute: Bearing 6204 sealed
        Borrow: take 1 from Mixer

    With all these machines stopped:
      Drinking water has 0 L/day and needs 600 - VITAL AND SHORT
      Laundry has 1 and needs 1
      Baking has 0 and needs 1 - short
      Snow clearing has 0 and needs 1 - short
    """
  expect_repair(station, jobs, printed("Edition 6bf06713", plan))
}

// The cork could have been the gasket, which would have left the packing for the seal.
test "if a donor is needed anyway, the shelves aren't shared out to spare a named one"
    with scenarios {
  station = """
    service Drinking water
      vital
      needs 600 L/day
    service Laundry
      needs 1
      costs 3
    service Baking
      needs 1
      costs 2
    machine Melt pump
      supplies 900 to Drinking water
      1 x Belt A42
      1 x Gasket
      1 x Seal
    machine Washer
      supplies 1 to Laundry
      1 x Seal
    machine Mixer
      supplies 1 to Baking
      1 x Belt A42
    shelf Hut
      1 x Packing
    shelf Main store
      1 x Cork
    substitute Packing
      replaces Gasket
      replaces Seal
    substitute Cork
      replaces Gasket
    """
  jobs = "repair Melt pump\n  1 x Belt A42\n  1 x Gasket\n  1 x Seal\n  borrow from Washer"
  plan = """
    Out of action: Melt pump

    Repair Melt pump
      Stop: Washer, Mixer
      Belt A42 - wanted: 1
        Borrow: take 1 from Mixer
      Gasket - wanted: 1
        Shelf: take 1 from Hut
          Substitute: Packing
      Seal - wanted: 1
        Borrow: take 1 from Washer

    With all these machines stopped:
      Drinking water has 0 L/day and needs 600 - VITAL AND SHORT
      Laundry has 0 and needs 1 - short
      Baking has 0 and needs 1 - short
    """
  expect_repair(station, jobs, printed("Edition f8a21037", plan))
}

test "a named vital donor stays stopped, and a later repair uses it" with scenarios {
  jobs = """
    repair Melt pump
      2 x Bearing 6204
      borrow from Boiler 3
    repair Boiler 1
      1 x Bearing 6204
      1 x Nozzle
      borrow from Boiler 3
    """
  plan = """
    Out of action: Melt pump, Boiler 1

    Repair Melt pump (Tank room)
      Stop: Boiler 3
      Bearing 6204 - wanted: 2
        Shelf: take 1 from Main store
        Borrow: take 1 from Boiler 3 (Emergency hut)

    Repair Boiler 1
      Bearing 6204 - wanted: 1
        Borrow: take 1 from Boiler 3 (Emergency hut)
      Nozzle - wanted: 1
        Borrow: take 1 from Boiler 3 (Emergency hut)

    With all these machines stopped:
      Drinking water has 0 L/day and needs 1200 - VITAL AND SHORT
      Heat has 100 kW and needs 90
    """
  expect_repair(three_boilers, jobs, printed("Cape Harrow, edition 363281ce", plan))
}

test "a named donor keeps running if the shelves are enough" with scenarios {
  jobs = "repair Melt pump\n  borrow from Compressor\n  1 x Bearing 6204"
  plan = """
    Out of action: Melt pump

    Repair Melt pump (Tank room)
      Bearing 6204 - wanted: 1
        Shelf: take 1 from Main store

    With all these machines stopped:
      Drinking water has 0 L/day and needs 1200 - VITAL AND SHORT
    """
  expect_repair(three_boilers, jobs, printed("Cape Harrow, edition 363281ce", plan))
}

test "a named machine keeps running if only other donors have what's lacking" with scenarios {
  jobs = "repair Melt pump\n  1 x Bearing 6204\n  1 x Level switch\n  borrow from Compressor"
  plan = """
    Out of action: Melt pump

    Repair Melt pump (Tank room)
      Stop: Washer
      Bearing 6204 - wanted: 1
        Shelf: take 1 from Main store
      Level switch - wanted: 1
        Borrow: take 1 from Washer

    With all these machines stopped:
      Drinking water has 0 L/day and needs 1200 - VITAL AND SHORT
      Laundry has 0 and needs 1 - short
    """
  expect_repair(three_boilers, jobs, printed("Cape Harrow, edition 363281ce", plan))
}

test "naming a machine that has no useful part doesn't cost the station a service" with scenarios {
  station = """
    service Drinking water
      vital
      needs 600 L/day
    service Laundry
      needs 1
      costs 9
    service Workshop air
      needs 1
      costs 5
    machine Melt pump
      supplies 900 to Drinking water
      2 x Bearing 6204
    machine Washer 1
      supplies 1 to Laundry
      1 x Belt A42
    machine Washer 2
      supplies 1 to Laundry
      1 x Bearing 6204
    machine Compressor
      supplies 1 to Workshop air
      1 x Bearing 6204
    """
  jobs = "repair Melt pump\n  1 x Bearing 6204\n  borrow from Washer 1"
  plan = """
    Out of action: Melt pump

    Repair Melt pump
      Stop: Washer 2
      Bearing 6204 - wanted: 1
        Borrow: take 1 from Washer 2

    With all these machines stopped:
      Drinking water has 0 L/day and needs 600 - VITAL AND SHORT
      Laundry has 1 and needs 1
    """
  expect_repair(station, jobs, printed("Edition 6bbdec3b", plan))
}

test "a repair that can't be finished doesn't stop its named donor" with scenarios {
  jobs = """
    repair Melt pump
      3 x Bearing 6204
      1 x Shaft seal
      borrow from Compressor
    repair Boiler 1
      2 x Bearing 6204
    """
  plan = """
    Out of action: Melt pump, Boiler 1

    Repair Melt pump (Tank room)
      CANNOT BE FINISHED. Take nothing for it.
      Bearing 6204 - wanted: 3, to be had: 3
      Shaft seal - wanted: 1, to be had: 0

    Repair Boiler 1
      Stop: Mixer
      Bearing 6204 - wanted: 2
        Shelf: take 1 from Main store
        Borrow: take 1 from Mixer

    With all these machines stopped:
      Drinking water has 0 L/day and needs 1200 - VITAL AND SHORT
      Heat has 200 kW and needs 90
      Baking has 0 and needs 1 - short
    """
  expect_repair(three_boilers, jobs, printed("Cape Harrow, edition 363281ce", plan))
}

test "naming a machine that's down is refused" with scenarios {
  jobs = "repair Melt pump\n  3 x Bearing 6204\n  borrow from Compressor\ndown Compressor"
  stderr =
    "jobs.txt:3: only a running machine can be named here, and \"Compressor\" is listed on line 4\n"
  expect_repair(three_boilers, jobs, CommandResult { exit_code: 1, stderr })
}

test "a second borrow from line is refused" with scenarios {
  jobs = "repair Melt pump\n  borrow from Compressor\n  4 x Bearing 6204\n  borrow from Washer"
  stderr = "jobs.txt:4: this repair already has a borrow from line\n"
  expect_repair(three_boilers, jobs, CommandResult { exit_code: 1, stderr })
}
