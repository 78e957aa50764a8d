station Kestrel Ridge

service Drinking water
  vital
  needs 600 L/day

service Power
  vital
  needs 60 kW

service Laundry
  needs 1
  costs 3

service Snow clearing
  needs 1
  costs 8

machine Melt pump
  location Tank room
  supplies 900 to Drinking water
  1 x Pump head
  1 x Motor
  1 x Level switch

machine Generator 1
  location Powerhouse
  supplies 80 to Power
  1 x Pump head      # for the coolant
  4 x Injector
  2 x Belt A42

machine Generator 2
  location Powerhouse
  supplies 80 to Power
  1 x Pump head
  4 x Injector
  2 x Belt A42

machine Washer
  location Laundry
  supplies 1 to Laundry
  1 x Motor
  1 x Shaft seal

machine Snow blower
  location Garage
  supplies 1 to Snow clearing
  1 x Belt A42
  2 x Bearing 6204 sealed

assembly Pump head
  1 x Shaft
  1 x Shaft seal

assembly Motor
  1 x Shaft
  1 x Capacitor

assembly Shaft
  2 x Bearing 6204

shelf Store A
  location Corridor
  1 x Bearing 6204 sealed
  2 x Belt A42
  0 x Injector

# A sealed bearing can stand in for an open one, but not the other way round.
substitute Bearing 6204 sealed
  replaces Bearing 6204
