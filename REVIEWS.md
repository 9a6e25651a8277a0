# Reviews

## 2027-01-08, at 7716650
Three bugs, all in `fit_noise`. None was found in packing, unpacking or scans.

### What was tried
All of it ran in built programs that import the package as a user would. These found nothing:
- 30,000 drawn settings, out to the limits of noise, tolerance and `max_count`, sent as JSON to a
  second codec. Each had round trips, `pack_to_fit` at its least size and a byte under, and packets
  that were changed, cut, doubled, padded or forged.
- 4000 scans with ties, limits, priorities and optional lines, even and not, against a new model
  written from README.md, at each of the 14,732 budgets where the answer changes.
- Averages along a line and down a column, a line of 2^20 samples and of one more, a scan of a million
  lines, 10,000 tolerances, an overhead of 2^56, bad tolerances in JSON, the demo and bench/main.stet.
- About 295,000 fits of clean views of mixed sizes and signals. About 1 in 1000 was high, and none
  by more than twice.

The bugs came from views with two faults at once, and from adding a view to a good fit.

### Bugs
`space`, `blackbody` and the settings are those of README.md's first example. The views' standard
deviations are 3.4 and about 41. They fit with a gain of 0.160, and then a reading of 9000 moves by up
to 18 counts at tolerance 0.5.

**1. A saturated lit view with two stray samples gives a huge gain, and real signal is rounded away.**
- Input: `fit_noise(space, [view])`, where `view` is 400 `saturated`, but for 16,000 at position 7
  and 0 at 200. Then pack 5000 readings of 9000 at tolerance 0.5.
- Right: a fit no higher than the detector's noise, such as a gain of 0, or else the refusal that the
  view gets without the strays. SPEC.md keeps each reading within the stated multiple of its
  detector's noise, and README.md says that a fit errs low and a clipped view "looks too quiet". The
  same strays in `blackbody` are left out.
- Seen: a gain of 2678, with no warning. Readings move by up to 1842 counts, or 45 times their noise.
  With 6000 first and 11,000 last instead, as if the sweep caught the source's edges, the gain is 289
  and they move by 729.
- It's the usual result. On a simulated detector with two random strays, 980 of 1000 fits gave over
  twice the true noise. With one stray and a source just past full scale, 271 did. A second lit view
  that's unclipped and gives a gain prevents it.

**2. Slow drift is fitted as noise when the view also has a dropout or a cosmic ray.**
- Input A: the dark view is `[399, 401, 401, 399].repeat(500)`, whose noise is 1. Add `i / 10` to sample
  i, and make positions 500 to 1499 `dead`. The lit view is `blackbody`.
- Input B: the dark view is `space`, with `i / 4` added to sample i, and then 650 at position 200. That's
  about 200 counts, or 58 standard deviations, above its neighbors. The lit view is the same.
- Right: a dark noise of at most about 1 for A, and 3.7 for B. NOTES.md says that a fit leaves out
  markers and spikes, that "slow drift isn't counted as noise", and that a spike is "about six
  standard deviations". B's sample is under NOTES.md's exact limit for a spike, but only because
  of the drift.
- Seen: A fits 2.28, though the drift alone gives 0.84 and the dropout alone 0.80. Dark readings move
  by 1 at tolerance 0.5, where they should be exact. B fits 9.70, though the drift alone gives 3.69
  and the spike alone 3.08. They move by 4, where 1 is allowed.

**3. One lit view with few readings wipes out a good fit's gain.**
- Input: `fit_noise(space, [blackbody, [9004, 9001]])`. It's the same if that view goes on with
  398 `dead`, as when a detector drops out.
- Right: a gain near 0.160. `blackbody` shows the gain clearly, and two readings are that close by
  chance about 1 time in 20. README.md warns of a gain of 0 only for views that can't show it.
- Seen: a gain of 0. A line of 5424 noisy readings near 9000 takes 3779 bytes at tolerance 1, in place
  of 1460. With `[9004, 8996]` the gain is 0.017 and the line takes 2505, so README.md's advice to look
  for a gain of 0 misses it. This costs the link, and no accuracy.
- On a simulated detector with a good view of 400 samples, one more of 2, 3, 4 or 8 left the fit under
  half the true noise in 16%, 21%, 5% and 0.6% of runs. Without it, none was. More views can be worse:
  one of 4 samples typically gave 0.44 of the true noise, and 1000 of them gave 0.08 every time.

### Known gaps, for the owner to decide
- **An even scan can still be streaked, on live lines and with bytes to spare.** This is NOTES.md's open
  question. In the ticket's scan, give space the number 116. A budget of 390 then gives 2, 4, 4, though
  all at 4 would cost 345. At the default tolerances that hit about 1 in 100 of the ticket's space
  lines, and no simulated line. It's common at others. With tolerances 2, 3, 4, 5 and 6, 400 lines of
  5424 samples, and a budget halfway between the costs at 5 and 6, a simulated disk changed tolerance
  60 times. Empty space changed 144 times, against 124 when it wasn't even. Both would have fit
  with all at 6. README.md's only example is a dead detector.
- **The ground can't tell that a scene was withheld.** Its packet is byte for byte an empty scene's.
- **A lit view that's stuck at full scale wipes out the gain, unless it's marked `saturated`.** Adding
  400 samples of 16,383 to `[blackbody]` gives a gain of 0. README.md says to mark them "before
  packing", but not before fitting.
- **Two limits that the owner has already accepted are still there.** Adding 20 to the odd samples of
  `space` fits a noise of 10.7, and a dark view of only zeros makes that 1460-byte line take 5730.
