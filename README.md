# Name These Peaks

A radiation detector tallies events by channel, and its spectrum has a peak wherever a source gives off one particular energy. This UDP server works out which peak is which. You send it the peaks' positions and heights, and the reference energies that you expect to see, which are called lines.

It replies with each peak's identity, and with the calibration that turns a position into an energy. It also lists the peaks that it can't explain and the strong lines that are missing. It says when more than one reading is plausible. If you send your last calibration too, it says whether the detector has drifted.

## Running it
Build the server and start it:

    stet build
    tmp/main --listen 127.0.0.1:6610

Then send it a spectrum from another terminal. This one has five peaks and five lines, and asks whether last time's calibration still holds:

```sh
python3 - <<'END'
import json, socket
request = {
    "peaks": [{"position": p, "height": h} for p, h in
              [(712.4, 5200), (1326.1, 9100), (2354.6, 3100), (2674.5, 2700), (2932.3, 400)]],
    "lines": [{"name": n, "energy": e, "intensity": i} for n, e, i in
              [("Am-241", 59.54, 35.9), ("Ba-133", 356.01, 62.1), ("Cs-137", 661.66, 85.1),
               ("Co-60", 1173.23, 99.9), ("Co-60", 1332.49, 100)]],
    "tolerance": 1,
    "previous": {"scale": 0.5, "offset": 2},
}
sock = socket.socket(type=socket.SOCK_DGRAM)
sock.settimeout(15)
sock.sendto(json.dumps(request).encode(), ("127.0.0.1", 6610))
print(sock.recv(65536).decode())
END
```

The reply is one line of JSON, which is spread out here:

```json
{"status":"confirmed",
 "summary":"The detector has drifted. Named 4 of 5 peaks, with 1 strong line missing.",
 "doubts":[],
 "drift":"drifted","shift":6.76537,
 "calibration":{"scale":0.49761693519805894,"offset":1.6081371985496844},
 "matches":[{"position":712.4,"line":"Ba-133","energy":356.01,"residual":0.100442},
            {"position":1326.1,"line":"Cs-137","energy":661.66,"residual":-0.162045},
            {"position":2354.6,"line":"Co-60","energy":1173.23,"residual":0.066973},
            {"position":2674.5,"line":"Co-60","energy":1332.49,"residual":-0.00537}],
 "unexplained":[{"position":2932.3,"height":400,"energy":1460.770276}],
 "missing":[{"line":"Am-241","energy":59.54,"position":116.418592}]}
```

Read it in this order:
1. The `status` is `confirmed`, so the server found no reason to doubt the names. If it had, `doubts` would list the reasons, and the `summary` would explain them.
2. The `drift` is `drifted`. The `shift` shows that the previous calibration reads one of the named peaks 6.8 keV too high, which is more than the tolerance of 1.
3. The new `calibration` is about `energy = 0.4976 × position + 1.61`.
4. The `matches` name four peaks, and each `residual` shows that the peak is within 0.2 keV of its line.
5. The fifth peak is `unexplained`. It's at 1,460.8 keV, where no line was listed. Am-241 is `missing`, and its peak would have been near position 116.

The server keeps no state, so if a reply is lost, send the request again. Anyone who can reach its port can use it.

## Words used here
- A peak is **tall** unless its height is below the request's `min_height`, which makes it **faint**. Without `min_height`, every peak is tall. Only tall peaks are named, or used to calibrate.
- A **match** gives one tall peak to one line, which **names** that peak. A **stray** is a peak that doesn't come from any line on your list.
- A **calibration** is the straight line `energy = scale × position + offset`, or a curve if you allow one.
- A curve's **bow** is how far it leaves a straight line, in energy, halfway between your lowest tall peak and your highest.
- An **alignment** is one reading of the spectrum. It's two or more matches in order, whose least-squares calibration puts each of those peaks within the tolerance of its line. The reply shows the best one.
- A **rival** is an alignment that has a match which the best one doesn't. It matters only if it fits nearly as well (see How it chooses).

## A request
A request is one JSON object, in one datagram. Its lists can be in any order. Use any units that keep the peaks, and the lines, over 0.000001 apart and within ±1e9. `tolerance`, `max_bow` and `max_shift` are in the same unit as the energies.

| Field | Meaning |
|-|-|
| `peaks` | Up to 100 of `{position, height}`. |
| `lines` | Up to 200 of `{name, energy, intensity}`. The intensity is 100 if it's left out. |
| `tolerance` | How far a calibrated peak may be from its line. About three times the uncertainty of a peak's center works well. |
| `max_bow` | Optional. Allows a curved calibration that bows by up to this much, from 0.000001 to 1e9 (see Curves). |
| `min_height` | Optional. A peak whose height is less than this is faint, and is listed but not calibrated on (see Faint peaks). It's from 0 to 1e15, and the default is 0. |
| `id` | Optional text, which the reply repeats. |
| `strong_intensity` | Optional. A line is strong from this intensity up. The default is 10. |
| `previous` | Optional. `{scale, offset, curvature, max_shift}` is the last known calibration, and the shift that still isn't drift. If they're left out, `curvature` is 0 and `max_shift` is the tolerance. A curvature here doesn't need `max_bow`, and doesn't make the new fit curved. |

The numbers in `previous` have to be within ±1e9 too. So a calibration for peaks that are very far from zero may be refused when you send it back, as a curve is if it bows by 10 and its peaks are some 10,000 half-spans out. Subtracting a constant from the positions avoids that.

## A reply
A reply is one JSON object too.

| Field | Meaning |
|-|-|
| `status` | `confirmed` if there are no doubts, `ambiguous` if there's a rival, and otherwise `unconfirmed`. |
| `summary` | The result in plain words. |
| `doubts` | Every reason that it isn't confirmed (see below). |
| `calibration` | `{scale, offset}`, the least-squares line through the matches. With `max_bow` it's a curve, and has `curvature` too. It's left out if there are no matches. |
| `bow` | Only with `max_bow` and a calibration. It's the calibration's bow across the tall peaks, and has the curvature's sign. |
| `matches` | `{position, line, energy, residual}` for each named peak. The residual is its calibrated energy less the line's. |
| `unexplained` | `{position, height, energy}` for each other peak, faint ones included, in order of position. A faint peak has no `energy` if the curve isn't rising at its position. |
| `missing` | `{line, energy, position}` for each strong line with no peak, and where that would be. On a curve, that's where it rises through the line's energy, and it's left out if the curve never does. |
| `rival` | `{calibration, matches}` for the closest different alignment, if one fits nearly as well. |
| `drift`, `shift` | Only with `previous`. `drift` is `drifted`, `steady` or `unknown` (see Drift). `shift` is the previous calibration's largest error at a peak that the best alignment names, and is positive if the peaks have moved up. |

These are the doubts that it can have:

| Doubt | Meaning |
|-|-|
| `too_few_matches` | Fewer than three matches count, or four with `max_bow` (see below). |
| `could_be_chance` | Unrelated peaks would line up this well about 1 time in 50, or more, or no three named peaks (four with `max_bow`) are all at least 1% of their span apart. It allows for round numbers, such as whole channels, which can fit exactly by luck. List only the lines that you could expect to see. |
| `loose_end` | The first or last named peak is over two tolerances from where the others put it, so it may be a stray that has tilted the fit. |
| `rival` | A different alignment fits nearly as well. If it differs in just one of two close lines, merge those or drop one. |
| `search_unfinished` | The search reached its limit on work, which takes a few seconds at most. The reply has the best that it could find quickly, but there may be a better alignment, or a rival. Most requests take milliseconds. It can happen with 30 strays against 200 lines, or with 40 peaks if many are near the edge of the tolerance, as from a detector that isn't quite linear and has no `max_bow`, or one that's too small. On a curve, it can happen with 60 to 100 clean peaks too (see Curves). |

Close matches count as one. The span is the highest named line's energy less the lowest's. The lowest match counts, and going up, so does each whose line is at least 2% of the span above the last that counted. The first three doubts are judged as if the other matches, with their peaks and lines, weren't in the request. They're still named, scored and fitted.

A refusal has just `status`, `id` and `summary`. Its status is `invalid`, `busy` (try again later) or `needs_padding`. The last is only for a sender on another machine, whose address could be forged, and which therefore never gets more than three times the bytes that it sent. Add spaces to the end of the request, up to the size that the summary gives.

## How it chooses
The server scores the possible alignments. Each match scores 1 − (residual / tolerance)². An alignment also gains 0.2 times its share of the tall peaks' total height, and 0.2 times its share of the lines' total intensity. The highest score wins.

A rival fits nearly as well if it trails by less than 0.4, plus 0.1 for each of the best's matches that it gives up.

## Curves
With `max_bow`, the calibration is `energy = curvature × position² + scale × position + offset`. Its bow, which is how far it leaves a straight line, is the curvature times the square of half the distance from your lowest tall peak to your highest. Those two peaks count whether or not they're named.

Each alignment gets the least-squares curve among those that bow no more than `max_bow`, and two matches get a straight line. It's only an alignment if that curve rises all the way from your lowest tall peak to your highest. `loose_end` fits the other matches in the same way, with the same limit on curvature, and `could_be_chance` allows for every curve that you've permitted.

**Choosing `max_bow`.** Send a rich spectrum of known sources with a generous value, such as 3% of its span of energy, and read `bow`. Then use about one and a half times its size. Bow grows with the square of the tall peaks' span, strays included, so measure it across the widest spectrum that you'll send.
- If it's too small, the fit is held at the limit, and the summary says that `max_bow` may be too small. That isn't a doubt, but take it seriously, since a curve that's held can lose peaks and be called `drifted` when nothing has moved.
- If it's far too large, luck fits more easily and the search is slower. Thirty peaks and five strays against 60 lines, with a tolerance of 0.5, take about 20 ms with a `max_bow` of 5, and half a second with 1e9. With many more strays, the search may then be cut short.
- If the bow is well under the tolerance, leave `max_bow` out.

**What it costs with many peaks.** A rich curved spectrum is often cut short, even with no strays. Many curves pass near most of its peaks, and the search has to rule each one out. The reply then has `search_unfinished` and no verdict on drift, though nearly every peak is usually named. These are for 100 peaks against 200 lines over 3,000 keV, bowing by 12, with a tolerance of 1, a `max_bow` of 18, and errors of 0.38 in the peaks:

| Change | Cut short, of 100 |
|-|-|
| None | 72 |
| List 150 lines, or just the 100 that are seen | 10, or 2 |
| Set `min_height` to leave 80, 60 or 40 tall peaks | 31, 5 or 0 |
| A `max_bow` of 13, which is just over the bow | 33 |
| A tolerance of 0.75, 1.5 or 2 | 100, 14 or 32 |
| Errors of 0.33, or 0.25 | 22, or 2 |

So calibrate on the tallest 40 to 60 peaks, or list only the lines that you expect to see. It also helps to make the tolerance about four times the peaks' error, and to keep `max_bow` close to the bow.

**What it costs with few peaks.** A curve uses up one more match, even if it comes out straight, so three peaks are never confirmed. With four, each end has to be where a curve through the other three puts it, and noise often spoils that. These are for a straight detector, with a tolerance of 4 keV, which was three times the peaks' error:

| Lines, in keV | Confirmed without `max_bow` | With a `max_bow` of 30 |
|-|-|-|
| 662, 1173, 1332 | 74% | never |
| and 60 | 98% | 37% |
| and 356 | 99% | 94% |
| 81, 303, 356, 662, 1173, 1332 | 99% | 99% |

When the detector bowed by 20 keV, that last spectrum got a verdict on drift 298 times in 300 with `max_bow`, and 7 times without.

## Faint peaks
A peak finder also reports faint bumps, which spoil the verdict. Set `min_height`, and you get the reply that the tall peaks would get alone, except that:
- each faint peak is listed in `unexplained`, with its energy if there's a calibration that's rising there. It's never named, even if it sits right on a line, and a strong line there is listed as missing.
- the summary's count of peaks includes them, and it says how many were below `min_height`.

So they don't raise the estimate of chance, take a share of the height, make or remove a rival, limit a curve or slow the search. They're checked like any other peaks, and count toward the limit of 100. A simulated germanium spectrum of Cs-137 and Co-60 with ten bumps got a verdict on drift 300 times in 300 with `min_height`, and 18 times without.

One safeguard still looks at every peak that you send. A faint peak near a missing strong line, beyond the matches, turns `steady` into `unknown`, as any unexplained peak does (see Drift).

**Energies beyond the tall peaks are extrapolated,** and can be much further out than the tolerance, most of all on a curve. `max_bow` doesn't apply out there, and the curve may even turn back. A faint peak at or past the turn has no `energy`.

## Drift
A calibration says `drifted` if `previous` misreads one of its named peaks by more than your limit, which is `max_shift` or else the tolerance. Otherwise it says `steady`. A `confirmed` reply has that verdict, unless one of the rules below withholds it.

If `rival` is the only doubt, the best alignment and every rival that fits nearly as well are judged, each by its own calibration at its own peaks. That's all of them, and not just the one that's shown. If they all say the same, that's the verdict, and the summary says that the readings agree. It's `unknown` if they don't, or if the limit on work is reached first, which can happen once some 15 peaks each have a choice of lines. With any other doubt, it's `unknown`.

`drifted` becomes `unknown` if the previous calibration still fits, even where the rivals agree. Say that `previous` *pairs* tall peaks with lines if they're in order and one to one, and it puts each peak within both your limit and the tolerance of its line. It still fits if:
- it can pair at least as many peaks as are named, or
- it can pair the three tallest peaks, and none of those three pairs is a match of the best alignment. Of equal heights, the lower position counts as taller.

That changes only `drift` and the summary, which says that the previous calibration still fits. If that's curved, the summary also suggests `max_bow`, or a larger one. **The names may then be wrong, even if they're `confirmed`,** and so may the new calibration and `shift`. So don't replace your calibration on the strength of that reply.

`steady` becomes `unknown` if one end of the spectrum may have moved. That's when an unexplained peak and a missing strong line lie beyond the same end of the matches, and `previous` puts the peak further from the line than your limit, but within 3% of the size of the line's energy. The summary names the line.

That rule can't tell a peak that has moved from a stray, so a stray near an unseen line costs you a `steady`. And you can still get `steady` when:
- an end has moved by more than 3%. For a line whose energy is under about 33 times your limit, any move past the limit is more than that.
- the peak that moved lies between named peaks, or its line does.
- its line isn't strong or isn't listed, or the peak has vanished.
- it has moved onto another line, and is named as that.

## How often chance fools it
`could_be_chance` rests on an estimate, so peaks that have nothing to do with the lines are sometimes accepted. These rates come from simulations. **No real detector's data has been tried.**

| Unrelated peaks | Confirmed | Given a verdict on drift |
|-|-|-|
| 4 to 12, scattered at random | up to 2% | up to about 4% |
| The same, with a `max_bow` from 0.000001 to 1e9 | up to 1.4% | up to 3.5% |

It can do worse if the peaks and the lines both come in close pairs, or if the numbers are round:

| Unrelated peaks | Given a verdict on drift |
|-|-|
| In close pairs | usually under 2% |
| In two close pairs, about as wide as the tolerance | 8% at worst |
| In pairs just far enough apart to count (about 2.5% of the span), with a tolerance of 0.5% of the span, straight or curved | up to 10% |
| The same, with a tolerance of 2% of the span | up to 30% |
| Eight in whole channels out of 1,024, against 11 lines in whole keV | 2.4% |
| The same, with fractions added to the channels | 3.4% |
| The same whole channels, multiplied by 10 or by 0.37 | about 5% |

## What is proved
Stet's prover shows that these hold for every input. They have limits:
- What's proved of a report holds of whatever alignment the search finds. It isn't proved that the search finds one, or that a `confirmed` one is the true one.
- A report is covered up to the point where it's written as JSON. Differences and distances are worked out in floating point.
- No proof rules out a panic, which would cost that request its reply.

### The lists in a report
- Matches rise in both position and energy, so no line or peak is used twice. That goes for a rival too.
- Each peak, tall or faint, is either named or unexplained. A line is listed as missing exactly when it's strong and has no peak.
- Every peak and line in the report is one of the request's, is listed once, and has its own name or height. The id is the request's.

### The calibration
- The calibration puts each named peak within the tolerance of its line, and so does a rival's. The search checks this of each alignment that it considers, and passes over those that fail.
- No calibration, a rival's included, bows more than `max_bow` across the tall peaks. Each is rising at both the lowest of them and the highest, so it can't turn back between them. Both rules are checked of each alignment. The search passes over one that doesn't rise, and panics if a fit ever passes the limit.
- A calibration has a curvature exactly when the request has `max_bow`, and `bow` is the best one's across the tall peaks, rounded.
- Each residual is the peak's calibrated energy less its line's, and a rival's residuals use its own calibration.

### Enough matches, and doubts
- `confirmed`, `drifted` and `steady` need three matches of tall peaks, and never rest on two tight clusters. Some named line is at least 2% of the span in from both ends, and some named peak is at least 1% in from both ends of the named peaks.
- With `max_bow`, they need four matches, and never rest on three tight clusters. Some four named peaks are all at least 1% of the named peaks' span apart.
- A report is `confirmed` exactly when it has no doubts, and `ambiguous` exactly when it has a rival.
- If a search says that it was cut short, the report says so too and isn't `confirmed`.
- If the search finishes and finds a rival, the report shows it and isn't `confirmed`. A rival has a match that the best alignment doesn't.

### Drift
- A report says `drifted` or `steady` only if there's no doubt but a rival, and both the best alignment and the rival that's shown say so. That the other rivals do is only tested.
- No report says `drifted` if there's any way for `previous` to pair as many peaks as are named, or to pair the three tallest without using a match of the best alignment. None says `steady` if an end may have moved.
- Given `previous`, a confirmed report says `drifted` if the two calibrations differ at some named peak by more than your limit, and `steady` if they don't. It says `unknown` instead exactly when the previous calibration still fits in the first case, or an end may have moved in the second.
- `shift` is the largest difference between the two calibrations at a named peak.
- After `steady`, the previous calibration puts each named peak within your limit plus the tolerance of its line, give or take a millionth of that sum. It may be further out at peaks that aren't named.

### Faint peaks
- A faint peak is never named, in the best alignment or in a rival.
- Faint peaks change nothing in the status, doubts, calibration, `bow`, matches, rival, missing lines or `shift`. All that they can do to `drift` is turn `steady` into `unknown`.

### A request
These hold if its fields are all known, well formed and in range.
- It isn't called invalid if it has at most 100 peaks and 200 lines, each at least 0.000001 from the others.
- The request that's solved has the same peaks, lines, id, tolerance, `max_bow`, `strong_intensity` and `previous` that were read. A peak is faint exactly when its height is less than `min_height`.
- Unless the server is `busy` or asks for padding, the text that's written for it is its report, in JSON. The server makes a quick try before a full search, and never uses one that says it was cut short, even if only in judging the rivals' drift.

### The server
- It sends nothing on the network but replies. In handling a datagram, it sends at most one, and only to that datagram's sender.
- Unless the sender has a loopback address, the reply is at most three times the datagram's size.
- It never answers a datagram that begins with `{"status":`. If it handles any other local one that begins with `{`, it always tries to send a reply, though a request or a reply can still be lost.

As it runs, the program also checks that a request's lists are in rising order, that no faint peak is at a tall one's position, that each value is in its range, and that every index is in bounds.

## What is only tested
### The search
- Tests check that the search finds the best alignment, and a rival whenever there is one. They compare it with trying every alignment, on 1,500 spectra of up to seven peaks. On about 1,150 spectra of 10 to 40 peaks, they compare it with a plain search that skips only what can't score enough. Those have strays, doublets, combs and repeated patterns. Above 40 peaks, there are only a few examples.
- Curves are compared in the same ways, on 1,500 small spectra and on 300 with 10 to 30 peaks.
- Thirty peaks and five strays on a curve, against 60 lines over 3,000 keV, finish with a tolerance of 0.5 and a `max_bow` of 5. In simulations, all of 1,800 did, with errors from a fifth of the tolerance to all of it.
- The search says when it was cut short, and still gives a good alignment for bent or noisy spectra of 50 to 90 lines.
- A search that finishes on the quick try would give the same answer with more time.
- Faint peaks don't slow the search.

### The report
- Exactly which matches count is only tested, and so are `could_be_chance` and `loose_end`.
- An ambiguous report gives a verdict on drift exactly when every near rival agrees, unless the previous calibration still fits or an end may have moved. Tests compare that with judging every alignment of the small spectra, straight and curved, and with the plain search on 230 straight ones of 10 to 30 peaks.
- `previous` changes nothing but `drift`, `shift` and the summary.
- The calibration is the least-squares line or curve.
- The summary, the rounding, the positions of missing lines and the energies of unexplained peaks are only tested. That includes which faint peaks have an energy.

### The protocol and the server
- Tests cover the JSON fields' names, the defaults for `intensity`, `strong_intensity` and `min_height`, and which requests are refused.
- The server pairs each datagram with its sender, and sends the text that was written for it. Remote senders are tested on a simulated network, but no test sends from another machine.
- The longest reply fits in a datagram, and the server keeps answering under load.

To check all of this, run `stet prove --thorough`, and then `stet test --thorough --scripts`.
