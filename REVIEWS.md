# Reviews

## 2027-01-08, at f2f867b

No bug found.

### What I tried

All of it was on the built program.

- **Plans.** I wrote a separate model from the tickets and NOTES.md, which tries every set of
  donors. It agreed with every line of the plan on 20,000 random stations, with up to 12 machines
  and shelves, many ties and substitutes, and several jobs. About 6,300 repairs followed a
  `borrow from` line, and 14,000 were impossible.
- **Text.** A byte-order mark, CR LF, tabs, odd spaces, case and invisible characters; wrong
  `borrow from` lines; counts of 2^63 - 1; each file twice over; the two files swapped; the papers
  piped back in; and the example station cut short at every byte. Nothing panicked.
- **Saving.** Links to the inputs, to the folder and out of it; the station file inside the folder;
  a folder in a file's place; and two runs at once, 30 times. Nothing was lost or mixed unannounced.
- **Size.** With 1,000 machines, 16 vital holders and 500 wanted parts, a plan took under 2 s, even
  with every machine holding every part. With 49,500 substitutions as well, it took 15 s. Cards for
  1,000 vital machines took 2 s.

### For the owner to decide

None of these breaks a stated rule, and most follow one, but each could hurt. The worst come first.
All exit with 0.

1. **A second `--repair` silently replaces the first.** With example/station.txt, put
   `repair Generator 2` (`2 x Belt A42`) in a.txt. Put `repair Melt pump` (`1 x Shaft seal`) and
   `down Washer` (`1 x Shaft seal`) in b.txt. `--repair a.txt --repair b.txt` says "Stop: Generator
   1" and "Power has 80 kW", though that's the last generator. As one file, they rightly give
   CANNOT BE FINISHED. Many commands keep only the last value, but should this one refuse?
2. **Beyond 16 vital holders, a small station can wait minutes with no message.** Heat is vital and
   needs 30, and 60 heaters supply 1 each. They alternate between `4 x Nut` and `4 x Bolt`. A pump
   repair that wants 24 of each just needs the first 12 heaters, but had printed nothing when I
   stopped it after 4 minutes. With 40 heaters and a need of 20, it took 37 s. Is 16 enough, given
   that one common bolt counts? Should the program at least warn?
3. **Donors are costed singly, so two free ones can cost a lot together.** Two washers with a
   bearing each supply Laundry (needs 1, costs 50). A toaster with two bearings costs 1. For two
   bearings, the plan stops both washers and loses the laundry. Its last lines do show that.
4. **Naming a machine that has no useful part can stop more vital machines** (open question 2).
   Power can spare one of G1, G2 and G3, and Heat two of B1, B2 and B3. G2 has two bearings, and B1
   and B2 have one each. For two bearings the plan stops G2. With `borrow from G1` it stops B1 and
   B2 instead, G1 keeps running, and nothing says why. A machine that's unsafe to stop is passed
   over without a word too (open question 1).
5. **A repair can be called impossible when both could be done.** A shelf has one A and one T. T
   replaces A, and A replaces B. The first repair wants an A and takes it, so the second, which
   wants a B, CANNOT BE FINISHED. Giving T to the first would finish both.
6. **Some part numbers after a lone `#` are still dropped.** A shelf's `Washer # ¼` is offered for
   `Washer # ½`, and `Screw # no. 8` for `Screw # no. 10`. There's no warning, and the last page
   says that every part has a source. That's the rule as given (0 to 9, in the next word only), but
   rule 7 in NOTES.md reads as if it covered ½.
7. **Commenting out only a heading gives its lines to the heading above.** After `shelf Store` and
   its stock, `# shelf Lost depot` with `4 x Seal` still under it makes a card say "Store has 4".
   The seal leaves the no-fallback list, and gets no warning.
8. **A word that multiplies a need is taken for a unit.** With `needs 2 thousand L` and supplies of
   1500, 1500 and 100, the second large machine is offered for the first. The card says that
   "100 thousand L" would be left.
9. **A misspelled assembly gets no warning if something else lists the real one.** A fan with
   `1 x Moter` isn't offered for a pump's motor bearing, which shows NO FALLBACK. A pump with
   `1 x Motor #old` loses the motor's parts from its card.
10. **A plan can borrow a part while shelf stock that would save it lies unused.** Take the shelf
    in 5, and one repair that wants A, B and C, where a fan has B and C. The plan takes A from the
    shelf and both B and C from the fan, and leaves T. The fan had to stop for C anyway.
