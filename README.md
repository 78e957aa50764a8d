# Winter Spare Parts Cards

No deliveries reach an Antarctic station for months, so a broken pump may have to be fixed with
parts from the laundry. This command is for the station's technician. You list your machines, your
stock and the services that the station must keep. It writes a card for each vital machine, which
shows where to find a replacement for every part, and what borrowing it would cost the station. When
something does break, it can also [plan the repair](#planning-a-repair).

It's proved that a card puts shelf stock before borrowing, and never offers a donor whose loss would
leave a vital service short, provided that only it and the broken machine are stopped. Reading your
files and printing the pages are only tested. Before you rely on it, read
[the limits that could hurt you](#limits-that-could-hurt-you) and
[what's proved, and what's tested](#whats-proved-and-whats-tested).

## Printing the cards

From the top of this project, build the command and run it on the example station:

    stet build -o tmp/spares
    tmp/spares example/station.txt

The first card begins like this:

    ==============================================================================
    REPAIR CARD: Melt pump (Tank room)
    Kestrel Ridge, edition 0f12a01c
    ==============================================================================
    Without this machine, Drinking water has 0 L/day and needs 600.
    Use the first source that still has the part. Borrow from only one machine,
    and read its tag first: this card assumes that all the others are running.

    Bearing 6204 - fitted: 4 in Shaft
      1. Shelf: Store A (Corridor) has 1 [SHARED by 3 cards]
         Substitute: Bearing 6204 sealed
      2. Borrow: Washer (Laundry) has 2 in Shaft [SHARED by 3 cards]
         Cost: Laundry falls short (3 points)
      3. Borrow: Snow blower (Garage) has 2 [SHARED by 3 cards]
         Substitute: Bearing 6204 sealed
         Cost: Snow clearing falls short (8 points)
      4. Borrow: Generator 1 (Powerhouse) has 2 in Shaft
         Cost: uses up a vital reserve, after which Power has 80 kW and needs 60
      5. Borrow: Generator 2 (Powerhouse) has 2 in Shaft
         Cost: uses up a vital reserve, after which Power has 80 kW and needs 60

    Capacitor - fitted: 1 in Motor
      1. Borrow: Washer (Laundry) has 1 in Motor
         Cost: Laundry falls short (3 points)

    Level switch - fitted: 1
      NO FALLBACK

Each part's sources are listed cheapest first. A source is listed even if it has fewer than are
fitted, so the card gives both counts. A spare that several cards list, at any rank, is marked as
shared.

The command prints three plain-text documents, one after another:

- [cards.txt](example/cards.txt) has the repair cards.
- [tags.txt](example/tags.txt) has a tag for each donor, which is a machine that a card borrows
  from. The tag says what it may give up, for which machines, and what to check before stopping it.
- [no-fallback.txt](example/no-fallback.txt) lists the parts that have no source at all.

To save them as three files instead, name a folder:

    tmp/spares example/station.txt --out tmp/papers

That replaces the files one at a time, each whole, and never overwrites the station file. If a run
is cut short, the editions on the pages may differ, and another run mends that.

## The station file

You describe your station in one text file, such as [example/station.txt](example/station.txt). Each
heading starts at the margin, with its details indented below it, and the headings can come in any
order. Any name in a parts list that isn't an assembly is a part.

    station Kestrel Ridge            # optional: the name on each page

    service Drinking water
      vital                          # it must never be left short
      needs 600 L/day                # a whole number, and a unit if you like

    service Laundry
      costs 3                        # points for leaving it short, on a scale of your own
      needs 1

    machine Melt pump                # vital, because it supplies a vital service
      location Tank room             # optional
      supplies 900 to Drinking water
      1 x Motor
      2 x Shaft seal

    machine Washer
      supplies 1 to Laundry
      1 x Motor

    assembly Motor                   # holds parts and other assemblies, to any depth
      2 x Bearing 6204

    shelf Store A                    # holds parts and whole assemblies, and may have a location
      1 x Bearing 6204 sealed
      0 x Shaft seal

    substitute Bearing 6204 sealed   # works in this direction only
      replaces Bearing 6204

Likely slips, such as a shelf part that fits no machine or an assembly that nothing lists, get a
warning on standard error.

A machine with no `supplies` line gets a warning, since stopping it counts as free. If it really
supplies nothing, as with a wreck that's kept for parts, you can avoid the warning by having it
supply a service that `costs 0`.

## How sources are ranked

1. Shelves come first.
2. Next come machines that supply no vital service, starting with the one whose loss costs the
   fewest points.
3. Last come machines that back up a vital service. The one that leaves the highest percentage of
   its tightest vital service's need comes first, and then the one that costs the fewest points.

A donor is judged with both it and the broken machine stopped, even if the repaired one could then
carry the load alone. Each ordinary service that the donor supplies costs all its points if it would
be short, by however little. If a vital service that it supplies would be short, it's never offered,
and the card names it under "Do not take from".

## Planning a repair

A card allows one donor, ignores quantities and assumes that only its own machine is down. For a
real breakdown, list what's out of action in a jobs file, such as
[example/jobs.txt](example/jobs.txt):

    repair Melt pump
      1 x Motor        # gets only the parts listed under Motor, and not a whole motor
      1 x Shaft seal

    repair Generator 1
      3 x Injector

    down Snow blower
      1 x Bearing 6204 sealed

`repair` names a vital machine and the parts wanted for it. `down` names any machine that's out of
action, and its failed parts, if any. Repeats add up. An assembly means just its listed parts, so
`1 x Motor` here asks for two bearings and a capacitor. If you'd swap the motor whole, list it as a
part in the station file, and not as an assembly.

Give the jobs file to `--repair`:

    tmp/spares example/station.txt --repair example/jobs.txt

That prints [this plan](example/plan.txt) instead of the cards:

    ==============================================================================
    REPAIR PLAN
    Kestrel Ridge, edition 0f12a01c
    ==============================================================================
    Out of action: Melt pump, Generator 1, Snow blower

    Repair Melt pump (Tank room)
      Stop: Washer
      Bearing 6204 - wanted: 2
        Shelf: take 1 from Store A (Corridor)
          Substitute: Bearing 6204 sealed
        Borrow: take 1 from Snow blower (Garage)
          Substitute: Bearing 6204 sealed
      Capacitor - wanted: 1
        Borrow: take 1 from Washer (Laundry)
      Shaft seal - wanted: 1
        Borrow: take 1 from Washer (Laundry)

    Repair Generator 1 (Powerhouse)
      CANNOT BE FINISHED. Take nothing for it.
      Injector - wanted: 3, to be had: 0

    With all these machines stopped:
      Drinking water has 0 L/day and needs 600 - VITAL AND SHORT
      Power has 80 kW and needs 60
      Laundry has 0 and needs 1 - short
      Snow clearing has 0 and needs 1 - short

Repairs are planned one at a time, in the file's order, so put the most urgent first. What one takes
is gone for the next. Every machine in the file counts as stopped throughout, and so does each donor
once it's chosen. Failed parts, and machines under `repair`, are never sources.

Shelves, `down` machines and earlier donors may always be used. If they aren't enough, new donors
are chosen, starting with any that you [name](#naming-a-donor). A set of them is safe if, with all
of them stopped too, no vital service that any of them supplies is short. Of the safe sets that
finish the repair, the plan takes one with the fewest vital machines. Among those, it takes the one
whose dearest donor is cheapest, then whose next dearest is, and so on. Having no further donor is
cheapest of all.

Each donor is costed singly, as on the cards, with the file's machines and earlier repairs' donors
stopped.

The parts are taken in the card's order. Each draws on shelves, then machines that are already
stopped, and then the new donors by cost. Each source gives as many as it can while still letting
the repair be finished.

A repair that no safe set can finish takes nothing and stops nothing, and the exit code is still 0.
"To be had" is the most of that part that could safely be had if no other were wanted.

### Naming a donor

The points don't know that a machine is due for an overhaul anyway. To borrow from it, add a line
anywhere among the repair's parts:

    repair Melt pump
      2 x Bearing 6204
      borrow from Snow blower

The line changes nothing if shelves and stopped machines can finish the repair, or if the machine is
already an earlier repair's donor. Otherwise the repair draws on it after those, and ahead of every
other running machine, whatever the points say. If that's not enough, further donors are chosen as
above, with the named machine counted as stopped.

If anything is taken from it, it's a donor like any other: it's listed under "Stop", it stays
stopped, and later repairs may use it. If nothing would be, the repair is planned as if the line
weren't there. That happens if it has no useful part, or if the shelves cover those that it has when
their spares are [shared out in the card's order](NOTES.md#the-jobs-file-and-the-plan).

Naming a machine doesn't override safety. The repair is planned as if the line weren't there if
stopping the machine would leave a vital service short, or if no safe set of donors that includes it
can finish the repair.

If a named machine is still running at the end of the whole plan, and stopping it as well would
leave short a vital service that it supplies, the plan says so under that repair's heading:

    Repair Generator 1 (Powerhouse)
      Do not stop: Generator 2 (needed for Power)
      CANNOT BE FINISHED. Take nothing for it.

That line appears whether the repair is finished or not, and counts later repairs' donors as stopped
too. Any other named machine gets no such line.

A `borrow from` line is refused if it names an unknown machine, or one that's under `repair` or
`down` anywhere in the file. So is a second one in a repair, and one under `down`. A repair with
only this line is still empty.

## Limits that could hurt you

- **A repair that wants an assembly gets only its listed parts.** If a motor burns out, `1 x Motor`
  gets you its bearings and whatever else is listed under it, but no motor. List a unit that's
  swapped whole as a part.
- **Donors are costed singly,** so two that are free alone can lose an ordinary service together. If
  either of two washers can do the laundry, a plan may stop both. Read the plan's last lines, and
  use `borrow from` to [name another donor](#naming-a-donor).
- **Named machines that are left running are judged one at a time.** Two that lack "Do not stop" may
  not be safe to stop together, as when Power can spare either of two generators, but not both.
- **A machine with one `supplies` line gets no warning if another was forgotten.** It may then be
  offered as a donor, though the forgotten service can't do without it.
- **Commenting out only a heading gives its lines to the heading above.** A lost depot's stock would
  then seem to be on the shelf that's listed before it. Comment out the indented lines too.

## Fine points

[NOTES.md](NOTES.md) has the smaller rules that aren't given here.

### Spelling

Names match whatever their case and however many spaces are between their words, but `Belt A42`
isn't `Belt A 42`. Invisible characters, such as a soft hyphen in pasted text, are dropped.

So two parts need names that differ in more than case, such as `1 milliohm` and `1 megohm`. A part
or an assembly that's written in more than one way, such as `1 mΩ` and `1 MΩ`, gets one warning,
which quotes each spelling in the order of the file. Every line that names it counts, even with
`0 x`. Spellings that differ only in their spaces between words, or in invisible characters, are one
spelling. The names of services, machines and shelves get no such warning.

### Comments

A comment starts at a `#` that begins a line or stands alone, so `Screw #10` is a name. If a lone
`#` would start a comment after other words, and the next word has a digit (0 to 9) anywhere in it,
the file is refused, as for `Screw # 10` or `Oil filter part # LF3000`. Join the `#` to the number,
or start the comment with a word that has no digit. `vital`, `needs` and `costs` lines name nothing,
so they can have any comment. Only the next word is looked at, and only for a digit: `Drill # F` is
still `Drill`, and `Screw # no. 10` is still `Screw`.

### Ties

Percentages are rounded down to whole numbers for ranking. At the same cost, the part itself comes
before a substitute, and sources that still tie keep the order of the station file.

A plan draws on its sources with the same tie-breaks. When it chooses between donors of the same
cost, one that has a wanted part counts as cheaper than one with only substitutes, and then the
earlier in the station file does.

### Refusals and exit codes

A jobs file is read like the station file, and a part that's spelled differently from there gets the
spelling warning. It's refused if it has an unknown machine, one named twice, more of a part than is
fitted, a repair that's empty or isn't of a vital machine, or no repair at all.

The command exits with 1 for a mistake in the station file or the jobs file, 2 for a wrong command
line (such as `--repair` with `--out`, or either of them twice) or a file that can't be read, and 3
if the output couldn't be written.

### Large stations

With 1,000 machines, a repair takes seconds at most, provided that no more than 16 vital ones hold a
wanted part or its substitute. Beyond that, the plan is still exact, but each further one may double
the time.

## What's proved, and what's tested

The proofs start after the files have been read, and stop before the pages are written. So they take
each name as it was read, and a misspelled part or assembly is just another part. They cover runs
that finish, and rely on the claims of Stet's standard and graph libraries.

These rules are proved of the counts, for any assemblies and parts lists that are accepted:

- A part's count includes every nested assembly, by every route and to any depth. No assembly is
  left unopened, and none that holds itself is accepted.
- The numbers that say where those parts sit, as in "4 in Motor", add up to that count.

These are proved of the cards, for any station. They hold for one broken machine and one donor, with
every other machine running. For anything more, [plan the repair](#planning-a-repair).

- Each vital machine gets one card, and no other machine does. A card lists exactly its machine's
  parts.
- A donor is never offered if a vital service that it supplies would be short without it and the
  broken machine. Stopping an offered donor never makes a vital service short, or shorter than it
  was, either during the repair or after it.
- A source has the part itself, or a substitute in the direction stated, though maybe fewer than are
  fitted. Every shelf that has one is listed, and so is every other machine that has one and can be
  spared.
- "Do not take from" has exactly the other machines that have one but can't be spared.
- A donor's cost is the points of its ordinary services that would be short without it and the
  broken machine, and the percentage left of its tightest vital service, rounded down.
- Sources come in [the order given above](#how-sources-are-ranked). So shelf stock comes before
  borrowing, a cheaper donor before a dearer one, and at the same cost the part itself before a
  substitute.
- A spare gets a SHARED mark exactly when two or more cards list it, and the mark has the number of
  those cards.

These are proved of a plan, for any station and jobs:

- No spare is taken twice. All the repairs together take no more from a place than it has, less what
  has failed, and nothing from a machine that's under repair.
- Only the part itself, or a substitute in the direction stated, is taken.
- Parts come only from shelves, `down` machines and the plan's donors. The machines that the plan
  counts as stopped are exactly those in the jobs file and the donors.
- A machine becomes a repair's donor only if that repair takes a part from it, even if it was named.
- A repair's named machine is picked for "Do not stop" exactly when the plan leaves it running, and
  a vital service that it supplies would be short without it. Printing that line, with the right
  services, is only tested.
- Every repair in the jobs file is answered once, in the file's order. That it's finished whenever
  it can be is only tested.

These are checked on every run:

- A plan's donors, all stopped together, never make a vital service short, or shorter than it was.
- A repair gets exactly the parts that it wants, or none.
- A count that doesn't fit in a signed 64-bit number is refused.

It's proved that no plan can break the first two rules and get past these checks. If a check failed,
the program would stop without printing a plan.

The rest is only tested:

- **A plan's choices, and its page.** That covers which donors are chosen, when a named one is used,
  that shelves are drawn on first and the other sources in order, the numbers "to be had", and that
  a repair is never called impossible if a safe set could finish it. Every character is compared
  with a plain model that tries every set of donors, on generated stations with eight machines, two
  shelves, four services, four parts and up to three jobs, with and without `borrow from` lines. On
  those, leaving out a line whose repair takes nothing from its machine doesn't change what's
  stopped or taken. The jobs file's assemblies, refusals and warnings, and the page's wrapping, are
  tested by examples.
- **Reading the station file, and the papers.** Generated station files are read, and every
  character of their cards, tags and no-fallback list is compared with a plain model's. That covers
  the "Cost:" lines, where the SHARED marks are printed, the reasons under "Do not take from", the
  tags' checklists, the order of sources that tie, and that nothing is listed twice. Those stations
  have five machines, two shelves, four services, three parts and three levels of assemblies.
- **Slips in the file.** On generated files, a need with a second number in it is refused, an odd
  line break never joins two lines, invisible characters change nothing, a number straight after a
  name and a lone `#` is refused, and there's a warning for a machine that supplies nothing, for an
  assembly that nothing lists and for a part or an assembly that's written in several ways.
- **Which assembly a part is said to be in,** and that assemblies are only refused as a loop if
  they make one, on generated assemblies.
- **Saving.** In simulated crashes, power cuts and disk faults, each file is left old or new, and
  never in part, and all three are new after an exit code of 0. A run that fails or is killed
  may leave a mix of editions. Two runs at once leave one edition, if the disk has locks.
  Generated spellings of a folder, such as `papers/.`, all save there.
- **The other refusals and warnings, and not overwriting the station file,** by examples.
- **Size.** A station of 1,000 machines, with 100 parts each out of 5,000 kinds, takes two to three
  seconds. Every source is listed, so the papers are far longer if most machines share their parts.
  A repair of 500 kinds of part, among 1,000 machines of which 16 vital ones hold them all, takes
  under a second.

## Finding your way in the code

Start at src/main.stet, which is the only module that uses files. Each of the others opens with a
comment on what it holds.

| Job | Modules |
|-|-|
| Reading the two files | outline, reading, jobs, spelling, warnings |
| What cards and plans share | station, counting, substitutes, borrowing |
| Working out the cards | cards, sharing |
| Working out a plan | planning, plan, ledger, request, lenders, donors, taking, pool |
| Putting them into words | paperwork, plan_page, phrases, page |

A module's tests are beside it. The tests in main, papers, saving, slips, repairs, named_donors and
do_not_stop run the whole command, through harness.tests. The two slow models are model.tests and
plan_model.tests, and must stay apart from the code that they check. To check a change, run:

    stet prove --thorough
    stet test --thorough --scripts
