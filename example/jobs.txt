repair Melt pump
  1 x Motor
  1 x Shaft seal

repair Generator 1
  3 x Injector

down Snow blower
  1 x Bearing 6204 sealed
