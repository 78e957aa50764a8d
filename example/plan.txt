==============================================================================
REPAIR PLAN
Kestrel Ridge, edition 0f12a01c
==============================================================================
Out of action: Melt pump, Generator 1, Snow blower

Repair Melt pump (Tank room)
  Stop: Washer
  Bearing 6204 - wanted: 2
    Shelf: take 1 from Store A (Corridor)
      Substitute: Bearing 6204 sealed
    Borrow: take 1 from Snow blower (Garage)
      Substitute: Bearing 6204 sealed
  Capacitor - wanted: 1
    Borrow: take 1 from Washer (Laundry)
  Shaft seal - wanted: 1
    Borrow: take 1 from Washer (Laundry)

Repair Generator 1 (Powerhouse)
  CANNOT BE FINISHED. Take nothing for it.
  Injector - wanted: 3, to be had: 0

With all these machines stopped:
  Drinking water has 0 L/day and needs 600 - VITAL AND SHORT
  Power has 80 kW and needs 60
  Laundry has 0 and needs 1 - short
  Snow clearing has 0 and needs 1 - short
