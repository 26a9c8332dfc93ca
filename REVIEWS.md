# Reviews

## 2027-01-09, at e2e849e
Two bugs were found, both false verdicts of `drifted`. Everything below was seen in the built server. Heights and intensities are 100, unless they're given.

### Bug 1. One faint bump gets a steady detector `confirmed` as `drifted`, with a wrong name and no warning
```json
{"peaks": [{"position": 240.4, "height": 100}, {"position": 273.8, "height": 100},
           {"position": 1753.1, "height": 100}, {"position": 2812.3, "height": 100},
           {"position": 3502, "height": 100}, {"position": 5500, "height": 5}],
 "lines": [{"name": "Co-57", "energy": 122.06}, {"name": "Co-57", "energy": 136.47},
           {"name": "Y-88", "energy": 898.04}, {"name": "K-40", "energy": 1460.82},
           {"name": "Y-88", "energy": 1836.06}],
 "tolerance": 4, "max_bow": 30, "min_height": 10,
 "previous": {"scale": 0.5, "offset": 0, "curvature": 6.8e-6}}
```
- **The right answer.** The five tall peaks are the five lines, and `previous` puts each within 2 keV of its own. Without the bump, the reply is `confirmed` and `steady`, with five matches and a `bow` of 18.5, and the ticket asks for that same reply. If rule 13 forbids that curve, README.md says that the bump can cost matches and the verdict, and that when `max_bow` is too small "the summary says that `max_bow` may be too small". So the worst that's promised is `unknown`, or a warning.
- **What it did.** It's `confirmed` and `drifted`, with a `shift` of 15.1 and no doubts. The 136 keV peak at 273.8 is named as the 122 keV line, and the real 122 keV peak is unexplained, at 105 keV. The summary doesn't mention `max_bow`, and the reply's `bow` is 10.6 of the 30 allowed, so nothing suggests that the limit mattered.
- **Without a faint peak.** The five tall peaks with a `max_bow` of 11 get the same wrong answer, again with no warning.
- **How often.** Steady, curved detectors were simulated with two to four common sources, ten bumps up to 3,000 keV, and a `max_bow` of 1.5 times the bow across the sources' lines. (README.md advises measuring it across the bumps too.) Of about 121,000 that were `confirmed` and `steady` without the bumps, 3.2% became `drifted`, and 0.9% did so with no word about `max_bow`. In one, a single bump moved the calibration by 53 keV, with a tolerance of 0.5.

### Bug 2. With whole numbers, a lucky match isn't doubted, and gives a verdict
The peaks are at channels 80, 146, 248, 454, 599, 665, 866 and 990, which were drawn at random. The lines are Eu-152's in whole keV: 122, 245, 344, 411, 444, 779, 867, 964, 1086, 1112 and 1408. The tolerance is 1, and `previous` has scale 1.5 and offset 0.
- **The right answer.** It has the doubt `could_be_chance`, and drift is `unknown`. README.md gives that doubt when unrelated peaks would line up as well about 1 time in 50, or more. Of random sets of eight channels from 20 to 1023, 14% have three that fit three of these lines exactly. Moving the peak at 454 to 454.01 gets the right answer.
- **What it did.** It names 3 of the 8 peaks, its only doubt is `rival`, and it says "The detector has drifted", with a `shift` of -592.
- **How often.** Of 10,000 such sets, 10.9% were called `drifted`, against 3.9% of the same sets with fractions added. With 4,096 channels it was under 5%, and with energies to one or two decimals it was no worse than usual.

### For the owner to decide
README.md or NOTES.md names each of these gaps. They could still hurt a user.
1. **A faint peak can make a reply more sure.** Peaks at 267.07, 1014.52, 2477.17 and 2831.77, against lines at 122.06, 136.47, 511, 1274.54 and 1460.82, with a tolerance of 4, a `max_bow` of 15 and a `previous` of scale 0.5, offset 0 and curvature 5.58e-6, are `ambiguous` and `unknown`. A faint peak at 5061.5 rules out the rival, which is the true reading, and the reply becomes `confirmed` and `drifted`. The documents only speak of what a second search costs. Should it ever give a verdict that the tall peaks alone don't get?
2. **A far faint peak can slow a curved search, and lose half of its matches.** Sixty clean peaks against 100 lines took 15 ms, and all were named. With one bump at twice the highest peak's position, it took 550 ms, named 31 and was cut short. The ticket asks for about the same time and the same reply.
3. **Faint peaks cost a `steady` fairly often.** With ten bumps, 8% of simulated straight, steady detectors went from `steady` to `unknown`, under rule 11.
4. **A peak can move a long way, and still get `steady`.** With a tolerance of 1, lines at 100, 250, 500 and 900, and a `previous` of scale 1 and offset 0, peaks at 100, 250, 500 and 940 are `confirmed` and `steady`. So are 100, 250, 510 and 900. The summary does count the missing line.
5. **Two close pairs can confirm a calibration.** Peaks at 100, 102.5, 200 and 202.6, against lines at 1000, 1025, 2000 and 2025, are `confirmed` with a tolerance of 20.

### What else was tried, and was right
- 53,000 spectra of up to seven tall peaks, against a brute force written from README.md. They were straight and curved, with doublets, combs and faint peaks, and 5,900 needed a second search. The best alignment, the rival, the drift verdict, and the energies and positions all agreed. The first three doubts were taken from the reply.
- Odd datagrams: repeated fields, nulls, bad UTF-8, deep nesting, huge numbers, empty lists, names that need escaping, and a full-size one over IPv6. The longest reply was 52 KB.
- 660 hard requests of up to 96 peaks and 200 lines. The slowest took 5.5 seconds.
- 300 long searches at once. Each got its own reply or `busy`, small requests took at most 24 ms meanwhile, and the server was free again afterwards. It stopped at once while busy, and gave the same reply after a restart.
- Unrelated peaks that crowd toward low energies were confirmed under 2% of the time.

No sender on another machine, and no real detector's data, was tried.

## 2027-01-09, at ed5c866
This second review looked where the first didn't, at the same code. It found one more bug, again a false `drifted`. Everything below was seen in the built server. Heights and intensities are 100, unless they're given.

### Bug 3. With a curved `previous` and no `max_bow`, a detector that hasn't moved is `confirmed` as `drifted`
```json
{"peaks": [{"position": 119, "height": 100}, {"position": 1316.4, "height": 100},
           {"position": 2324.8, "height": 100}, {"position": 2637.2, "height": 100}],
 "lines": [{"name": "Am-241", "energy": 59.54}, {"name": "Cs-137", "energy": 661.66},
           {"name": "Co-60", "energy": 1173.23}, {"name": "Co-60", "energy": 1332.49}],
 "tolerance": 4,
 "previous": {"scale": 0.5, "offset": 0, "curvature": 2e-6, "max_shift": 1}}
```
- **The right answer.** It's `steady`, or at worst `unknown`. `previous` puts every peak within 0.021 keV of its line, and rule 8 gives `drifted` only when it "misreads a named peak by more than my limit", which is 1. The request is one that README.md invites: a curvature in `previous` "doesn't need `max_bow`", and `max_bow` is costly with few peaks. With a `max_bow` of 5, the reply is `steady`, with a `shift` of -0.009.
- **What it did.** It names all four peaks rightly, has no doubts, and says "The detector has drifted", with a `shift` of -2.04. The new calibration is 2.04 keV off at the Cs-137 peak, so it's about a hundred times worse than the one that it condemns.
- **With the default limit, and the same spectrum twice.** Send peaks at 161.2, 604.5, 710.3, 1654.9, 2317.1 and 2627.1, against lines at 81, 302.85, 356.01, 834.85, 1173.23 and 1332.49, with a tolerance of 2 and a `max_bow` of 10. Send them again without `max_bow`, with the reply's calibration as `previous`. That's within 0.28 keV of every line, but the reply is `confirmed` and `drifted`, with a `shift` of -2.01.
- **It can misname a peak too.** Peaks at 243.8, 272.5, 1777.1, 2871.9 and 3594.6, against bug 1's lines, with a tolerance of 4 and a `previous` of scale 0.5, offset 0 and curvature 3e-6, are `confirmed` and `drifted`, with a `shift` of 14.6. `previous` is within 0.13 keV of every line, but the 136 keV peak is named as the 122 keV line. That's bug 1's wrong answer with no faint peak and no `max_bow`, so a cure that depends on either will miss it.
- **How often.** About 29,700 simulated spectra of two to four common sources, bowing by 0.5 to 3 tolerances, were confirmed with `max_bow` and then sent again in that way. With a `max_shift` of half the tolerance, 35% were `drifted`. With the default limit 1.1% were, and a third of those misnamed a peak. With `max_bow` left in, all were `steady`.
- **For the owner.** No claim is broken. The claims take "misreads" to mean that the two calibrations differ, and the ticket for curves says that the verdict uses "both calibrations whole". So a cure may need that rule changed.

### For the owner to decide
README.md or NOTES.md names both of these gaps. They could still hurt a user.
1. **A few small strays can outvote the tallest peaks.** Peaks at 332.72, 782.12 and 1675.77 have heights of 16063, 8486 and 8327, and a `previous` of scale 0.5 and offset 0 puts them on lines at 165.86, 391.7 and 834.85. Add an unseen line at 88.03, a tolerance of 4, and strays at 2027.49, 3040.57, 4917.54 and 5044.33, with heights of 1473, 427, 911 and 423. The four lines' intensities, from the lowest, are 3.6, 80, 65 and 100. The reply is `confirmed` and `drifted`, with a `shift` of 1687, and lists the two tallest peaks as unexplained, at negative energies. It's rare: 5 of 9,700 steady spectra with strays were `drifted` by over four tolerances.
2. **A rich, clean, curved spectrum is often cut short.** With no strays, and the tolerance and `max_bow` that README.md advises, 29% of spectra with 100 peaks got `search_unfinished` and no verdict, and 6% of those with 80. None with 40 or 60 did, and no straight one. The reply does say so, but README.md's examples only blame strays, or peaks near the edge of the tolerance.

### What else was tried, and was right
- 1,700 spectra of 12 to 100 peaks, built from a known answer, straight and curved. No finished search scored below that answer, or missed a better alignment or a rival that was one match away. The names were the same in other units, mirrored, and far from zero, but for two curves 900 million channels out, a limit that NOTES.md gives. Sending a reply's calibration back with the same request always gave a `shift` of 0.
- 53,000 detectors whose gain or offset had really moved. None was called `steady`.
- 58,000 steady spectra of real sources' lines, some with merged doublets, escape peaks, unlisted lines or strays. Leaving aside the curved ones that had no `max_bow`, under 0.1% were `drifted`. Against the wrong sources' lines, 2 to 3% were, which is within what README.md says.
- 2.7 million small requests with numbers at the ends of their ranges. Each got a report, with no panic and no number that wasn't finite.
- An empty datagram, one cut short, two requests in one, numbers of 60,000 digits, and senders that closed their sockets before the reply. A request with `NaN`, a trailing NUL or other bad JSON is refused without its `id`.
- 12, 60 and 600 callers that kept sending two-second searches, for 40 seconds each. About 16 finished every 10 seconds however many were waiting, small requests took under 30 ms, and memory peaked at 32 MB and came back. Of 700 other hard requests, sent one at a time, the slowest took 3 seconds.

No sender on another machine, no address but loopback, and no real detector's data was tried.
