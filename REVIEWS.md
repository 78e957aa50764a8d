# Reviews

## 2027-01-08, at f2f867b

No bug found.

### What I tried

All of it was on the built program.

- **Plans.** I wrote a separate model from the tickets and NOTES.md, which tries every set of
  donors. It agreed with every line of the plan on 20,000 random stations, with up to 12 machines
  and shelves, many ties and substitutes, and several jobs. About 6,300 repairs followed a
  `borrow from` line, and 14,000 were impossible.
- **Text.** A byte-order mark, CR LF, tabs, odd spaces, case and invisible characters; wrong
  `borrow from` lines; counts of 2^63 - 1; each file twice over; the two files swapped; the papers
  piped back in; and the example station cut short at every byte. Nothing panicked.
- **Saving.** Links to the inputs, to the folder and out of it; the station file inside the folder;
  a folder in a file's place; and two runs at once, 30 times. Nothing was lost or mixed unannounced.
- **Size.** With 1,000 machines, 16 vital holders and 500 wanted parts, a plan took under 2 s, even
  with every machine holding every part. With 49,500 substitutions as well, it took 15 s. Cards for
  1,000 vital machines took 2 s.

### For the owner to decide

None of these breaks a stated rule, and most follow one, but each could hurt. The worst come first.
All exit with 0.

1. **A second `--repair` silently replaces the first.** With example/station.txt, put
   `repair Generator 2` (`2 x Belt A42`) in a.txt. Put `repair Melt pump` (`1 x Shaft seal`) and
   `down Washer` (`1 x Shaft seal`) in b.txt. `--repair a.txt --repair b.txt` says "Stop: Generator
   1" and "Power has 80 kW", though that's the last generator. As one file, they rightly give
   CANNOT BE FINISHED. Many commands keep only the last value, but should this one refuse?
2. **Beyond 16 vital holders, a small station can wait minutes with no message.** Heat is vital and
   needs 30, and 60 heaters supply 1 each. They alternate between `4 x Nut` and `4 x Bolt`. A pump
   repair that wants 24 of each just needs the first 12 heaters, but had printed nothing when I
   stopped it after 4 minutes. With 40 heaters and a need of 20, it took 37 s. Is 16 enough, given
   that one common bolt counts? Should the program at least warn?
3. **Donors are costed singly, so two free ones can cost a lot together.** Two washers with a
   bearing each supply Laundry (needs 1, costs 50). A toaster with two bearings costs 1. For two
   bearings, the plan stops both washers and loses the laundry. Its last lines do show that.
4. **Naming a machine that has no useful part can stop more vital machines** (open question 2).
   Power can spare one of G1, G2 and G3, and Heat two of B1, B2 and B3. G2 has two bearings, and B1
   and B2 have one each. For two bearings the plan stops G2. With `borrow from G1` it stops B1 and
   B2 instead, G1 keeps running, and nothing says why. A machine that's unsafe to stop is passed
   over without a word too (open question 1).
5. **A repair can be called impossible when both could be done.** A shelf has one A and one T. T
   replaces A, and A replaces B. The first repair wants an A and takes it, so the second, which
   wants a B, CANNOT BE FINISHED. Giving T to the first would finish both.
6. **Some part numbers after a lone `#` are still dropped.** A shelf's `Washer # ¼` is offered for
   `Washer # ½`, and `Screw # no. 8` for `Screw # no. 10`. There's no warning, and the last page
   says that every part has a source. That's the rule as given (0 to 9, in the next word only), but
   rule 7 in NOTES.md reads as if it covered ½.
7. **Commenting out only a heading gives its lines to the heading above.** After `shelf Store` and
   its stock, `# shelf Lost depot` with `4 x Seal` still under it makes a card say "Store has 4".
   The seal leaves the no-fallback list, and gets no warning.
8. **A word that multiplies a need is taken for a unit.** With `needs 2 thousand L` and supplies of
   1500, 1500 and 100, the second large machine is offered for the first. The card says that
   "100 thousand L" would be left.
9. **A misspelled assembly gets no warning if something else lists the real one.** A fan with
   `1 x Moter` isn't offered for a pump's motor bearing, which shows NO FALLBACK. A pump with
   `1 x Motor #old` loses the motor's parts from its card.
10. **A plan can borrow a part while shelf stock that would save it lies unused.** Take the shelf
    in 5, and one repair that wants A, B and C, where a fan has B and C. The plan takes A from the
    shelf and both B and C from the fan, and leaves T. The fan had to stop for C anyway.

## 2027-01-08, second review, at a1e7be6

One small bug found, in saving. I found no card, tag or plan that breaks a stated rule.

### Bug: `--out` fails for a folder whose path ends in `/.`

- **Input.** `mkdir papers`, and then `tmp/main example/station.txt --out papers/.`. It's the same
  with `./.` or `"$PWD/."`, as a script that joins a folder to a default of `.` would write.
- **Right answer.** The three files are saved, and it exits with 0. README.md says that `--out`
  saves them in a folder, and this one exists and can be written. `papers`, `papers/`, `papers/./`
  and `.` all work.
- **What it did.** It saved nothing, and exited with 3. Any earlier papers stay as they were, so
  nothing is lost. The message doesn't name the folder:

      spares: not every file was saved, so some may be out of date: "(an invalid path, such as one
      with a name that's empty, . or .., or contains a slash)": the path or the operation is invalid

### What I tried

The first review's model covered only plans, so I began with the papers. All of it was on the built
program.

- **Papers.** A separate model agreed with the cards, tags and no-fallback list on 10,000 random
  stations. They had up to 22 machines and shelves, six nested assemblies, shuffled headings and
  names such as `2 x 4 timber`, `location pin` and Japanese ones. It compared every word, but not
  where lines wrap or the order of the assemblies in a count. No line was over 78 columns.
- **Plans against cards.** On 5,000 stations of up to 40 machines, a plan for one part took the
  card's first source, and naming assemblies gave the same plan as listing their parts.
- **Text.** 40,000 random edits of the example's station and jobs gave no panic. UTF-16, CR-only
  lines and a loop of 100,000 assemblies were refused. A slow reader got all of 20,001 warnings.
- **Files.** Over 20 ways to write the `--out` folder; a station that's a hard link into it, or is
  read from it by /dev/stdin; a pipe that pauses for 35 s; signals while reading or waiting for the
  lock; and a write that fails part way. The station file was never overwritten.
- **Size.** With 1,000 machines, 100 repairs and 500 machines down took 16 s in all. One repair of
  12,870 parts, each in a different 8 of 16 vital machines, took 1.5 s. With 20 parts common to all
  1,000 machines, 200 cards took 13 s and 1.9 GB of memory, and the papers came to 390 MB.

### For the owner to decide

These follow the stated rules, but could hurt. The numbers carry on from the first review. All exit
with 0, and give no warning of the problem.

11. **A machine with no `supplies` line is a free donor.** Leave that line out of Generator 2 in
    example/station.txt. Generator 1's card then offers its injectors with "no service falls short",
    and they leave the no-fallback list. A plan for `3 x Injector` says "Stop: Generator 2", the
    last one running. The only sign is "Power has 0 kW". A service with no `vital` or `costs` line
    is refused for this very reason. Should a machine that supplies nothing get a warning?
12. **A repair of an assembly counts as finished with just its listed parts.** The pump's Motor
    lists `2 x Bearing`, and a shelf has two loose bearings. If the motor burns out, `1 x Motor`
    gets a finished plan of two bearings, which never mentions the motor. NOTES.md says to list such
    a unit as a part, but README.md doesn't, and its sample repair asks for `1 x Motor`.
13. **A service that's already lost still costs its points, so a plan loses a second one.** Laundry
    (costs 9) needs both Washer and Dryer, and Baking (costs 8) needs Oven. Dryer and Oven each have
    the wanted bearing. With `down Washer`, the plan stops Oven and loses the baking, though
    stopping Dryer would lose nothing more.
14. **One spare that's the only fallback for two parts on one card isn't marked.** A pump has an A
    and a B, and a shelf's one T replaces either. The card lists T twice with no mark, and the last
    page says that every part has a source. A plan for both says CANNOT BE FINISHED, above two lines
    that each read "wanted: 1, to be had: 1".
15. **Look-alike punctuation hides a donor.** A pump has `Bearing 6204-2RS`, and a fan has the same
    name pasted with a non-breaking hyphen (U+2011). The pump's bearing is listed as having no
    fallback. Unmatched names get a warning on shelves, but not in machines.
