# Notes

## Open questions about the spec
- **Under rule 18, what if the three tallest peaks can be paired in more than one way?** That happens when one is near two close lines. For now, any one way that shares no match with the best alignment is enough, even if another way shares one. That errs toward `unknown`.

## Rules that must always hold
1. No reference line is given to two peaks, and no peak gets two lines.
2. Matches keep their order: a peak further along the spectrum has a higher energy.
3. Two peaks, or two tight clusters of peaks, are never a confirmed calibration, and never give a drift verdict. With `max_bow`, nor are three peaks, or three tight clusters.
4. If a different alignment fits nearly as well, I'm told, and nothing is called confirmed.
5. Every peak that I sent is either named or listed as unexplained, and every strong line is either matched or listed as missing. Nothing is listed that I didn't send, or twice, or under another's name.
6. The calibration that I'm given puts each named peak within my tolerance of its line.
7. I'm told `drifted` or `steady` only if there's no doubt but a rival, and no alignment that fits nearly as well says otherwise.
8. A confirmed reply says `drifted` exactly when my previous calibration misreads a named peak by more than my limit, except under rules 17 and 18. After any `steady`, that calibration still puts each named peak within my limit plus the tolerance of its line.
9. A valid request is never refused as invalid, and every field that I send counts.
10. A sender whose address isn't in 127.0.0.0/8, or ::1, never gets more than three times the bytes that it sent.
11. I'm never told `steady` if an unexplained peak and a missing strong line lie beyond the same end of the matches, and my previous calibration puts them further apart than my limit, but within 3% of the size of the line's energy.
12. `previous` changes nothing in a report but `drift`, `shift` and the summary.
13. No calibration that I'm given, a rival's included, bows more than I allowed across my tall peaks, or turns back between them.
14. A faint peak is never named, in the best alignment or in a rival.
15. Faint peaks never make up the number of matches that a confirmed calibration or a drift verdict needs.
16. Faint peaks never change the status, doubts, calibration, `bow`, matches, rival, missing lines or `shift`. All that they can do to `drift` is turn `steady` into `unknown`, under rule 11.
17. I'm never told `drifted` if my previous calibration pairs at least as many peaks as are named. It *pairs* tall peaks with lines if they're in order and one to one, and it puts each peak within both my limit and the tolerance of its line.
18. Nor am I if it can pair the three tallest peaks, and none of those three pairs is a match of the best alignment. Of equal heights, the lower position counts as taller.

## Other rules that a user would notice
The owner has decided these:
- Close matches count as one piece of evidence, and an end that may have moved costs a `steady`.
- A cluster of peaks is tight if it's under 1% of the named peaks' span, for a straight line or a curve.
- A doubt about one peak is a rival, and makes the reply `ambiguous`. If that's the only doubt, drift is the verdict of the best alignment and of every rival that fits nearly as well, each by its own calibration at its own peaks. It's `unknown` if they disagree, or if the limit on work is reached first.
- A rival fits nearly as well if it trails by less than 0.4, plus 0.1 for each match of the best alignment that it gives up.
- Three peaks aren't always enough. Chance and a loose end are judged even then, though that turns true spectra away. With a tolerance of three times the peaks' error, Cs-137 and Co-60 alone are confirmed 74% of the time, and Cs-137 and Co-57 alone 9%.
- A fit that's held at `max_bow` is mentioned in the summary, and isn't a doubt.
- Heights choose between alignments that fit about equally. They can't rule one out, since a detector's efficiency varies with energy.
- Drift is more than the tolerance at any named peak, unless the request gives another limit. It's judged before rounding, so a shift that's shown as equal to the limit can go either way.
- A line is strong from an intensity of 10, unless the request gives another threshold.
- A peak is faint if its height is less than `min_height`. The reply is the one that the other peaks would get alone, except that each faint peak is listed as unexplained, even on a line, and the summary counts them.
- The range of `previous` stays as it is, though a calibration for peaks very far from zero may be outside it.
- Entries that coincide are refused, even two nuclides' lines at 511 keV, and peaks in units as small as coulombs.

And these follow from the design:
- An alignment that only leaves out some of the best's matches isn't a rival, so it has no say on drift. A rival has a say even if it has only two matches, or could be chance.
- A calibration rises across all of the tall peaks, and its scale and offset aren't otherwise limited. So a curve's scale can be negative, and a far stray that's tall can rule a curve out. The previous calibration plays no part in the search.
- Luck is taken to be at least as likely as an exact fit, given how round the counted peaks and their lines are, to nine places. A channel is taken to be the widest whole fraction of 1 that those peaks' gaps allow. So wider channels count as 1, and peaks at 100, 250 and 500 can still be confirmed.
- With `max_bow`, `could_be_chance` and `loose_end` are only judged once four matches count. The limits on their curves are the search's, so they come from all of the tall peaks, even those of matches that don't count.
- A curve has to be rising at the lowest and highest tall peaks themselves, so one that's level there isn't a calibration. A line that it only touches at its turn has no position.
- A curve that's held is short of `max_bow` in its last digit or two, so that rounding can't take it over. The reply's `bow` can still be rounded up past a `max_bow` of more than six places.
- It's a curve's three numbers, as they're sent, that have to put each peak within the tolerance. If the peaks are millions of times their span from zero, those may not have enough digits, and fewer peaks are named.
- A strong line is listed as missing even if it falls outside the spectrum, whose range the server doesn't know. Its absence doesn't count against a calibration.
- Two peaks, or two lines, that are less than 0.000001 apart are refused. That's in floating point, where 1 and 1.000001 are a little closer.
- Positions, energies and the previous scale, offset and curvature run from -1e9 to 1e9, heights, intensities and `min_height` from 0 to 1e15, and the tolerance, `max_bow` and `max_shift` from 0.000001 to 1e9.
- A name or an id has 1 to 48 bytes, and none below a space. Names needn't differ.
- An unknown field is refused, so that a misspelling isn't missed.
- Worked-out energies, positions, residuals, shifts and bows are rounded to six places. The scale, offset and curvature aren't rounded.
- A datagram gets no reply if it doesn't begin with `{` (after any whitespace), or if it begins with `{"status":`, as replies do. Nor does a remote one that's too short even for `needs_padding`.
- A search that's cut short can still name nothing, if it never came near an alignment. What it does name may be wrong.
- If several lines may have moved, the summary names the lowest with a tall peak near it, or else the lowest with a faint one. It names one only where that has cost a `steady`.
- The summary says that the previous calibration still fits only where that has cost a `drifted`. That calibration is curved if its `curvature` isn't 0, however small it is.
- A request gets the same report every time. A long search that hasn't ended 10 seconds after it began to wait gets `busy` instead. Judging many rivals for drift can make a search a long one.
