==============================================================================
DONOR TAG: Generator 1 (Powerhouse)
Kestrel Ridge, edition 0f12a01c
==============================================================================
Power is VITAL. Stop this machine only if 60 kW is still coming from:
  [ ] Generator 2: 80 kW
It may give up these parts, but only for the machines named:

  Bearing 6204: 2 in Shaft
    For: Melt pump
  Shaft seal: 1 in Pump head
    For: Melt pump

Part taken: __________________________ For: __________________________
By: __________________________________ Date: _________________________

==============================================================================
DONOR TAG: Generator 2 (Powerhouse)
Kestrel Ridge, edition 0f12a01c
==============================================================================
Power is VITAL. Stop this machine only if 60 kW is still coming from:
  [ ] Generator 1: 80 kW
It may give up these parts, but only for the machines named:

  Bearing 6204: 2 in Shaft
    For: Melt pump
  Shaft seal: 1 in Pump head
    For: Melt pump

Part taken: __________________________ For: __________________________
By: __________________________________ Date: _________________________

==============================================================================
DONOR TAG: Washer (Laundry)
Kestrel Ridge, edition 0f12a01c
==============================================================================
Without this machine, Laundry has 0 and needs 1.
It may give up these parts, but only for the machines named:

  Bearing 6204: 2 in Shaft [SHARED by 3 cards]
    For: Melt pump, Generator 1, Generator 2
  Capacitor: 1 in Motor
    For: Melt pump
  Shaft seal: 1 [SHARED by 3 cards]
    For: Melt pump, Generator 1, Generator 2

Part taken: __________________________ For: __________________________
By: __________________________________ Date: _________________________

==============================================================================
DONOR TAG: Snow blower (Garage)
Kestrel Ridge, edition 0f12a01c
==============================================================================
Without this machine, Snow clearing has 0 and needs 1.
It may give up these parts, but only for the machines named:

  Bearing 6204 sealed: 2 [SHARED by 3 cards]
    For: Melt pump, Generator 1, Generator 2
  Belt A42: 1 [SHARED by 2 cards]
    For: Generator 1, Generator 2

Part taken: __________________________ For: __________________________
By: __________________________________ Date: _________________________
