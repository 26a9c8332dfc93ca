# Notes

## Rules that must always hold
1. **Order.** Matches keep their order, so a peak further along the spectrum has a higher energy. No reference line is given to two peaks, and no peak gets two lines.
2. **Accounting.** Every peak that I sent is either named or listed as unexplained, and every strong line is either matched or listed as missing. Nothing is listed that I didn't send, or twice, or under another's name.
3. **Calibration.** The calibration that I'm given puts each named peak within my tolerance of its line. No calibration, a rival's included, bows more than I allowed across my tall peaks, or turns back between them.
4. **Enough matches.** Two tall peaks, or two tight clusters of them, are never a confirmed calibration, and never give a verdict on drift, however many faint peaks there are. With `max_bow`, nor are three. A cluster is tight if it's under 1% of the named peaks' span.
5. **Doubts.** If a different alignment fits nearly as well, I'm told, and nothing is called confirmed. I'm told `drifted` or `steady` only if there's no doubt but a rival, and no alignment that fits nearly as well says otherwise.
6. **Drifted.** A confirmed reply says `drifted` exactly when my previous calibration misreads a named peak by more than my limit, and doesn't still fit. No reply says `drifted` if it still fits. It *pairs* tall peaks with lines if they're in order and one to one, and it puts each peak within both my limit and the tolerance of its line. It *still fits* if either of these is true:
   - It can pair at least as many peaks as are named.
   - It can pair the three tallest peaks, and none of those three pairs is a match of the best alignment. Any one way of pairing them is enough, even if another way uses a match. Of equal heights, the lower position counts as taller.
7. **Steady.** After any `steady`, my previous calibration still puts each named peak within my limit plus the tolerance of its line. I'm never told `steady` if an end may have moved. That's when an unexplained peak and a missing strong line lie beyond the same end of the matches, and my previous calibration puts them further apart than my limit, but within 3% of the size of the line's energy.
8. **The previous calibration** changes nothing in a report but `drift`, `shift` and the summary.
9. **Faint peaks** are never named, in the best alignment or in a rival. They never change the status, doubts, calibration, `bow`, matches, rival, missing lines or `shift`. All that they can do to `drift` is turn `steady` into `unknown`, where an end may have moved.
10. **Valid requests** are never refused as invalid, and every field that I send counts.
11. **A remote sender,** whose address isn't in 127.0.0.0/8 or ::1, never gets more than three times the bytes that it sent.

## Other rules that a user would notice
These are the ones that neither SPEC.md nor README.md gives.

The owner has decided these:
- Three peaks aren't always enough. Chance and a loose end are judged even then, though that turns true spectra away. With a tolerance of three times the peaks' error, Cs-137 and Co-57 alone are confirmed 9% of the time.
- Heights choose between alignments that fit about equally. They can't rule one out, since a detector's efficiency varies with energy.
- Drift is judged before rounding, so a shift that's shown as equal to the limit can go either way.
- Two peaks, or two lines, that are less than 0.000001 apart are refused, even two nuclides' lines at 511 keV, and peaks in units as small as coulombs. That's in floating point, where 1 and 1.000001 are a little closer.

And these follow from the design:
- A rival has a say on drift even if it has only two matches, or could be chance.
- A calibration has to rise across all of the tall peaks, and its scale and offset aren't otherwise limited. So a curve's scale can be negative, and a far stray that's tall can rule a curve out.
- A curve that's level at the lowest or highest tall peak isn't rising there, so it isn't a calibration. A line that it only touches at its turn has no position.
- Luck is taken to be at least as likely as an exact fit, given how round the counted peaks and their lines are, to nine places. A channel is taken to be the widest whole fraction of 1 that those peaks' gaps allow. So wider channels count as 1, and peaks at 100, 250 and 500 can still be confirmed.
- With `max_bow`, `could_be_chance` and `loose_end` are only judged once four matches count. The limits on their curves are the search's, so they come from all of the tall peaks, even those of matches that don't count.
- A curve that's held is short of `max_bow` in its last digit or two, so that rounding can't take it over. The reply's `bow` can still be rounded up past a `max_bow` of more than six places.
- It's a curve's three numbers, as they're sent, that have to put each peak within the tolerance. If the peaks are millions of times their span from zero, those may not have enough digits, and fewer peaks are named.
- A strong line is listed as missing even if it falls outside the spectrum, whose range the server doesn't know. Its absence doesn't count against a calibration.
- Heights and intensities run from 0 to 1e15, and the tolerance and `max_shift` from 0.000001 to 1e9.
- A name or an id has 1 to 48 bytes, and none below a space. Names needn't differ.
- An unknown field is refused, so that a misspelling isn't missed.
- Worked-out energies, positions, residuals, shifts and bows are rounded to six places. The scale, offset and curvature aren't rounded.
- A datagram gets no reply if it doesn't begin with `{` (after any whitespace). Nor does a remote one that's too short even for `needs_padding`.
- A search that's cut short can still name nothing, if it never came near an alignment. What it does name may be wrong.
- If several lines may have moved, the summary names the lowest with a tall peak near it, or else the lowest with a faint one. It names one only where that has cost a `steady`.
- The summary says that the previous calibration still fits only where that has cost a `drifted`. That calibration is curved if its `curvature` isn't 0, however small it is.
- A request gets the same report every time. A long search that hasn't ended 10 seconds after it began to wait gets `busy` instead. Judging many rivals for drift can make a search a long one.
