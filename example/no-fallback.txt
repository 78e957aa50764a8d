==============================================================================
PARTS WITH NO FALLBACK
Kestrel Ridge, edition 0f12a01c
==============================================================================
No shelf has these parts or a substitute, and no machine can spare one.

Melt pump (Tank room)
  Level switch - fitted: 1

Generator 1 (Powerhouse)
  Injector - fitted: 4
    Do not take from: Generator 2 (needed for Power)

Generator 2 (Powerhouse)
  Injector - fitted: 4
    Do not take from: Generator 1 (needed for Power)
