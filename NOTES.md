# Notes

## Rules that must always hold

1. I'm never told to borrow from a running machine if losing it would leave a vital service short.
   That holds for a plan's donors all stopped together, so they never make a vital service short, or
   shorter than it was.
2. Shelf stock comes before any borrowing, and a cheaper donor comes before a dearer one, except
   that one I name for a repair comes before every other running machine. A plan chooses its donors
   as a set, and then draws on them in that order, passing over a spare only if the repair couldn't
   be finished otherwise.
3. I'm only offered the part itself, or a substitute in the direction that I stated.
4. A part's count includes every nested assembly.
5. A spare that several cards rely on is marked on each of them.
6. Every vital machine has a card with every one of its parts, and no usable source is left off.
   So a part is listed as having no fallback exactly when it has none.
7. A number straight after a name and a lone `#` is never dropped without a refusal. A "number" here
   is a word with a digit from 0 to 9.
8. Two spellings are never counted as one part without my being told, spacing and invisible
   characters aside.
9. No spare is taken twice.
10. A repair gets all its parts or none, and is never called impossible if a safe set of donors
    could finish it with what the earlier repairs left.
11. A `borrow from` line stops its machine, or changes anything else that's stopped or taken, only
    if that repair takes a part from the machine.
12. A named machine that's left running gets "Do not stop" exactly when a vital service needs it.
13. No file or folder on my command line is silently ignored.
14. A machine with no `supplies` line is never counted as a free donor without a warning.

## Other rules

### The station file

- Substitutions don't chain. If A can replace B, and B can replace C, then A is offered for C only
  if the file says that too. Only parts can be substituted, and not assemblies.
- Machines don't depend on each other. A service that a vital machine can't run without, such as its
  fuel feed, has to be listed as vital itself.
- If something lists the real `Motor`, then `1 x Moter` in a machine gets no warning. A vital
  machine then shows Moter as having no fallback, and a donor's motor parts aren't offered.
- A vital service that's short with every machine running gets a warning.
- A station with no vital machine is refused, and so is an empty assembly. Reading stops at the
  first mistake.
- A unit can't have a number in it, so `needs 1 200 L`, `needs 2 x 40 kW` and `needs 9 kW at 230 V`
  are refused. One digit straight after a letter other than x is allowed, as in m3 or CO2. Words
  aren't interpreted, so `needs 2 thousand L` is a need of 2, and its supplies count thousands too.
- Keywords, here and in a jobs file, are written in lower case.
- Lines end with LF or CR LF. Any other line break between two words is refused, even in a comment.
- An accented letter matches whether it's typed as one character or two. Those are two spellings, so
  they get the warning, though they may look alike in it.
- A part that's listed twice under one heading adds up. Only a shelf may list 0 of something.

### The papers

- Cards list parts, and not assemblies. A source names the assembly that directly holds the part.
- A shared spare is marked however many there are of it. The last page of the cards names the cards
  that share each shelf spare.
- Pages are wrapped at 78 columns, though a longer word isn't cut, and have a form feed between
  them. Each has an edition, which is a checksum of the station file, so that papers from different
  versions of it can be told apart.
- With no donors, `--out` saves an empty tags.txt. A run waits for any other that's saving in the
  same folder, unless the disk has no locks.

### The jobs file and the plan

- The station file's warnings and refusals come before the jobs file is read.
- In a jobs file, a count is at least 1, and a shelf's name is an unknown machine. An assembly may
  be named if the machine has all its parts, even if it doesn't list that assembly.
- Too many of a part is reported at the line that takes it over what's fitted, and an empty repair
  at its heading.
- A spelling that only the jobs file uses gets its warning under that file's name, with the station
  file's spellings quoted first. The plan prints the station file's spelling.
- If a repair needs a donor anyway, its named machine may give a part that the shelves could cover
  only by sharing out their substitutes differently. Say that a shelf's one packing fits a gasket or
  a seal, and a later shelf's cork fits only the gasket. The gasket gets the packing, and the seal
  comes from the named machine.
- Machines that are already stopped all tie as sources. So the part itself comes before a
  substitute, and then the station file's order holds.
- The tie-breaks are part of a donor's cost, so a plan may stop two machines where one of the same
  cost would do. If two bearings are wanted, two machines with one each are stopped rather than a
  later one in the station file that has two.
- A repair doesn't look ahead, so it may take a spare that a later one can't do without, or one from
  the machine that a later one names.
