==============================================================================
REPAIR CARD: Melt pump (Tank room)
Kestrel Ridge, edition 0f12a01c
==============================================================================
Without this machine, Drinking water has 0 L/day and needs 600.
Use the first source that still has the part. Borrow from only one machine,
and read its tag first: this card assumes that all the others are running.

Bearing 6204 - fitted: 4 in Shaft
  1. Shelf: Store A (Corridor) has 1 [SHARED by 3 cards]
     Substitute: Bearing 6204 sealed
  2. Borrow: Washer (Laundry) has 2 in Shaft [SHARED by 3 cards]
     Cost: Laundry falls short (3 points)
  3. Borrow: Snow blower (Garage) has 2 [SHARED by 3 cards]
     Substitute: Bearing 6204 sealed
     Cost: Snow clearing falls short (8 points)
  4. Borrow: Generator 1 (Powerhouse) has 2 in Shaft
     Cost: uses up a vital reserve, after which Power has 80 kW and needs 60
  5. Borrow: Generator 2 (Powerhouse) has 2 in Shaft
     Cost: uses up a vital reserve, after which Power has 80 kW and needs 60

Capacitor - fitted: 1 in Motor
  1. Borrow: Washer (Laundry) has 1 in Motor
     Cost: Laundry falls short (3 points)

Level switch - fitted: 1
  NO FALLBACK

Shaft seal - fitted: 1 in Pump head
  1. Borrow: Washer (Laundry) has 1 [SHARED by 3 cards]
     Cost: Laundry falls short (3 points)
  2. Borrow: Generator 1 (Powerhouse) has 1 in Pump head
     Cost: uses up a vital reserve, after which Power has 80 kW and needs 60
  3. Borrow: Generator 2 (Powerhouse) has 1 in Pump head
     Cost: uses up a vital reserve, after which Power has 80 kW and needs 60

==============================================================================
REPAIR CARD: Generator 1 (Powerhouse)
Kestrel Ridge, edition 0f12a01c
==============================================================================
Without this machine, Power has 80 kW and needs 60.
Use the first source that still has the part. Borrow from only one machine,
and read its tag first: this card assumes that all the others are running.

Bearing 6204 - fitted: 2 in Shaft
  1. Shelf: Store A (Corridor) has 1 [SHARED by 3 cards]
     Substitute: Bearing 6204 sealed
  2. Borrow: Washer (Laundry) has 2 in Shaft [SHARED by 3 cards]
     Cost: Laundry falls short (3 points)
  3. Borrow: Snow blower (Garage) has 2 [SHARED by 3 cards]
     Substitute: Bearing 6204 sealed
     Cost: Snow clearing falls short (8 points)
  Do not take from: Melt pump (needed for Drinking water), Generator 2 (needed
  for Power)

Belt A42 - fitted: 2
  1. Shelf: Store A (Corridor) has 2 [SHARED by 2 cards]
  2. Borrow: Snow blower (Garage) has 1 [SHARED by 2 cards]
     Cost: Snow clearing falls short (8 points)
  Do not take from: Generator 2 (needed for Power)

Injector - fitted: 4
  NO FALLBACK
  Do not take from: Generator 2 (needed for Power)

Shaft seal - fitted: 1 in Pump head
  1. Borrow: Washer (Laundry) has 1 [SHARED by 3 cards]
     Cost: Laundry falls short (3 points)
  Do not take from: Melt pump (needed for Drinking water), Generator 2 (needed
  for Power)

==============================================================================
REPAIR CARD: Generator 2 (Powerhouse)
Kestrel Ridge, edition 0f12a01c
==============================================================================
Without this machine, Power has 80 kW and needs 60.
Use the first source that still has the part. Borrow from only one machine,
and read its tag first: this card assumes that all the others are running.

Bearing 6204 - fitted: 2 in Shaft
  1. Shelf: Store A (Corridor) has 1 [SHARED by 3 cards]
     Substitute: Bearing 6204 sealed
  2. Borrow: Washer (Laundry) has 2 in Shaft [SHARED by 3 cards]
     Cost: Laundry falls short (3 points)
  3. Borrow: Snow blower (Garage) has 2 [SHARED by 3 cards]
     Substitute: Bearing 6204 sealed
     Cost: Snow clearing falls short (8 points)
  Do not take from: Melt pump (needed for Drinking water), Generator 1 (needed
  for Power)

Belt A42 - fitted: 2
  1. Shelf: Store A (Corridor) has 2 [SHARED by 2 cards]
  2. Borrow: Snow blower (Garage) has 1 [SHARED by 2 cards]
     Cost: Snow clearing falls short (8 points)
  Do not take from: Generator 1 (needed for Power)

Injector - fitted: 4
  NO FALLBACK
  Do not take from: Generator 1 (needed for Power)

Shaft seal - fitted: 1 in Pump head
  1. Borrow: Washer (Laundry) has 1 [SHARED by 3 cards]
     Cost: Laundry falls short (3 points)
  Do not take from: Melt pump (needed for Drinking water), Generator 1 (needed
  for Power)

==============================================================================
SHARED SHELF STOCK
Kestrel Ridge, edition 0f12a01c
==============================================================================
Using one of these for one machine leaves fewer for the others.

Store A (Corridor)
  Bearing 6204 sealed: 1 [SHARED by 3 cards]
    For: Melt pump, Generator 1, Generator 2
  Belt A42: 2 [SHARED by 2 cards]
    For: Generator 1, Generator 2
