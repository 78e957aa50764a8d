# Notes

## Open questions about the spec

1. Should a named machine be stopped for a part that the shelves could cover only if their
   substitutes were shared out differently? It is, if the repair needs some donor anyway, since
   following the line does then take a part from it. Say that a shelf's one packing fits a gasket or
   a seal, and a later shelf's cork fits only the gasket. The gasket gets the packing, and the seal
   comes from the named machine.

## Rules that must always hold

1. I'm never told to borrow from a running machine if losing it would leave a vital service short.
2. Shelf stock comes before any borrowing, and a cheaper donor comes before a dearer one, except
   that one I name for a repair comes before every other running machine. A plan chooses its donors
   as a set, and then draws on them in that order, passing over a spare only if the repair couldn't
   be finished otherwise.
3. I'm only offered the part itself, or a substitute in the direction that I stated.
4. A part's count includes every nested assembly.
5. A spare that several cards rely on is marked on each of them.
6. Every vital machine has a card with every one of its parts, and no usable source is left off.
   So a part is listed as having no fallback exactly when it has none.
7. A number straight after a name and a lone `#` is never dropped without a refusal.
8. Two spellings are never counted as one part without my being told, spacing and invisible
   characters aside.
9. A plan's donors, all stopped together, never make a vital service short, or shorter than it was.
10. No spare is taken twice, and a repair gets all its parts or none.
11. A repair is never called impossible if a safe set of donors could finish it with what the
    earlier repairs left.
12. A machine that I name with `borrow from` is stopped only if a part is taken from it.
13. No file or folder on my command line is silently ignored.
14. A machine with no `supplies` line is never counted as a free donor without a warning.
15. A `borrow from` line changes what's stopped or taken only if that repair takes a part from its
    machine.
16. A named machine that's left running gets "Do not stop" exactly when a vital service needs it.

## Other rules

- The broken machine counts as stopped when a donor is judged. So a small generator isn't offered
  for a large one if power would be short meanwhile, even though the repaired one could carry the
  load alone. The card names such machines under "Do not take from".
- Substitutions don't chain. If A can replace B, and B can replace C, then A is offered for C only
  if the file says that too.
- Machines don't depend on each other. A service that a vital machine can't run without, such as its
  fuel feed, has to be listed as vital itself.
- A machine that has one `supplies` line gets no warning if another was forgotten.
- The technician puts a cost on each ordinary service, and using up a vital service's reserve is
  dearer than any such number.
- One spare is a fallback for four fitted parts, and the card gives both counts.
- Parts aren't declared, so `1 x Moter` is a plain part. If something else lists the real `Motor`,
  there's no warning. A vital machine then shows Moter as having no fallback, and a donor's motor
  parts aren't offered.
- Cards list parts, and not assemblies. A source names the assembly that directly holds the part. So
  only parts can be substituted, and a unit that's swapped whole should be listed as a part.
- A card relies on every source that it lists, at any rank. A shared spare is marked however many
  there are of it. The last page of the cards names the cards that share each shelf spare.
- An ordinary service costs all its points if it's short without the donor and the broken machine,
  by however little, and only if the donor supplies it.
- Percentages are rounded down to whole numbers for ranking. Sources that still tie keep the order
  of the station file.
- A vital service that's short with every machine running gets a warning, and none of its machines
  is offered as a donor.
- A station with no vital machine is refused. So is an assembly that's empty or holds itself, and a
  count that doesn't fit in a signed 64-bit number. Reading stops at the first mistake.
- A unit can't have a number in it, so `needs 1 200 L`, `needs 2 x 40 kW` and `needs 9 kW at 230 V`
  are refused. One digit straight after a letter other than x is allowed, as in m3 or CO2. Words
  aren't interpreted, so `needs 2 thousand L` is a need of 2, and its supplies count thousands too.
- Lines end with LF or CR LF. Any other line break between two words is refused, even in a comment.
- An accented letter matches whether it's typed as one character or two. Those are two spellings, so
  they get the warning, though they may look alike in it.
- A part that's listed twice under one heading adds up. Only a shelf may list 0 of something.
- Pages are wrapped at 78 columns, though a longer word isn't cut, and have a form feed between
  them. Each has an edition, which is a checksum of the station file, so that papers from different
  versions of it can be told apart.
- `--out` replaces its three files one at a time, each whole, and never overwrites the station file.
  A full disk or a kill between them leaves a mix, which the editions on the pages show and another
  run mends. With no donors, tags.txt is empty. A run waits for any other that's saving in the same
  folder, unless the disk has no locks.
- In a jobs file, a count is at least 1, and a shelf's name is an unknown machine. Too many of a
  part is reported at the line that takes it over what's fitted. An assembly may be named if the
  machine has all its parts, even if it doesn't list that assembly.
- A spelling that only the jobs file uses gets a warning under that file's name, which quotes the
  station file's spellings first. The plan prints names as the cards do.
- With `--repair`, the station file gets its usual warnings and refusals before the jobs file is
  read.
- In a plan, machines that are already stopped all tie as sources. So the part itself comes before a
  substitute, and then the station file's order holds.
- The tie-breaks are part of a donor's cost, so a plan may stop two machines where one of the same
  cost would do. If two bearings are wanted, two machines with one each are stopped rather than a
  later one in the station file that has two.
- A repair doesn't look ahead, so it may take a spare that a later one can't do without, or one from
  the machine that a later one names.
- Named machines that are left running are judged for "Do not stop" one at a time. So if a vital
  service can spare either of two, but not both, neither gets the line.
- `borrow from` is written in lower case, like the other keywords. A repair that has only such a
  line is reported at its heading, as any empty one is.
- A repair whose parts are held by more than 16 vital machines is still planned exactly, however
  long that takes.
