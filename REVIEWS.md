# Reviews
Each review describes the commit that it names. The six bugs below have since been fixed, within the
limits that README.md gives, and the owner has decided that even scans stay as they are.

## 2027-01-08, at 7716650
Three bugs, all in `fit_noise`. None was found in packing, unpacking or scans.

### What was tried
All of it ran in built programs that import the package as a user would. These found nothing:
- 30,000 drawn settings, out to the limits of noise, tolerance and `max_count`, sent as JSON to a
  second codec. Each had round trips, `pack_to_fit` at its least size and a byte under, and packets
  that were changed, cut, doubled, padded or forged.
- 4000 scans with ties, limits, priorities and optional lines, even and not, against a new model
  written from README.md, at each of the 14,732 budgets where the answer changes.
- Averages along a line and down a column, a line of 2^20 samples and of one more, a scan of a million
  lines, 10,000 tolerances, an overhead of 2^56, bad tolerances in JSON, the demo and bench/main.stet.
- About 295,000 fits of clean views of mixed sizes and signals. About 1 in 1000 was high, and none
  by more than twice.

The bugs came from views with two faults at once, and from adding a view to a good fit.

### Bugs
`space`, `blackbody` and the settings are those of README.md's first example. The views' standard
deviations are 3.4 and about 41. They fit with a gain of 0.160, and then a reading of 9000 moves by up
to 18 counts at tolerance 0.5.

**1. A saturated lit view with two stray samples gives a huge gain, and real signal is rounded away.**
- Input: `fit_noise(space, [view])`, where `view` is 400 `saturated`, but for 16,000 at position 7
  and 0 at 200. Then pack 5000 readings of 9000 at tolerance 0.5.
- Right: a fit no higher than the detector's noise, such as a gain of 0, or else the refusal that the
  view gets without the strays. SPEC.md keeps each reading within the stated multiple of its
  detector's noise, and README.md says that a fit errs low and a clipped view "looks too quiet". The
  same strays in `blackbody` are left out.
- Seen: a gain of 2678, with no warning. Readings move by up to 1842 counts, or 45 times their noise.
  With 6000 first and 11,000 last instead, as if the sweep caught the source's edges, the gain is 289
  and they move by 729.
- It's the usual result. On a simulated detector with two random strays, 980 of 1000 fits gave over
  twice the true noise. With one stray and a source just past full scale, 271 did. A second lit view
  that's unclipped and gives a gain prevents it.

**2. Slow drift is fitted as noise when the view also has a dropout or a cosmic ray.**
- Input A: the dark view is `[399, 401, 401, 399].repeat(500)`, whose noise is 1. Add `i / 10` to sample
  i, and make positions 500 to 1499 `dead`. The lit view is `blackbody`.
- Input B: the dark view is `space`, with `i / 4` added to sample i, and then 650 at position 200. That's
  about 200 counts, or 58 standard deviations, above its neighbors. The lit view is the same.
- Right: a dark noise of at most about 1 for A, and 3.7 for B. NOTES.md says that a fit leaves out
  markers and spikes, that "slow drift isn't counted as noise", and that a spike is "about six
  standard deviations". B's sample is under NOTES.md's exact limit for a spike, but only because
  of the drift.
- Seen: A fits 2.28, though the drift alone gives 0.84 and the dropout alone 0.80. Dark readings move
  by 1 at tolerance 0.5, where they should be exact. B fits 9.70, though the drift alone gives 3.69
  and the spike alone 3.08. They move by 4, where 1 is allowed.

**3. One lit view with few readings wipes out a good fit's gain.**
- Input: `fit_noise(space, [blackbody, [9004, 9001]])`. It's the same if that view goes on with
  398 `dead`, as when a detector drops out.
- Right: a gain near 0.160. `blackbody` shows the gain clearly, and two readings are that close by
  chance about 1 time in 20. README.md warns of a gain of 0 only for views that can't show it.
- Seen: a gain of 0. A line of 5424 noisy readings near 9000 takes 3779 bytes at tolerance 1, in place
  of 1460. With `[9004, 8996]` the gain is 0.017 and the line takes 2505, so README.md's advice to look
  for a gain of 0 misses it. This costs the link, and no accuracy.
- On a simulated detector with a good view of 400 samples, one more of 2, 3, 4 or 8 left the fit under
  half the true noise in 16%, 21%, 5% and 0.6% of runs. Without it, none was. More views can be worse:
  one of 4 samples typically gave 0.44 of the true noise, and 1000 of them gave 0.08 every time.

### Known gaps, for the owner to decide
- **An even scan can still be streaked, on live lines and with bytes to spare.** This is NOTES.md's open
  question. In the ticket's scan, give space the number 116. A budget of 390 then gives 2, 4, 4, though
  all at 4 would cost 345. At the default tolerances that hit about 1 in 100 of the ticket's space
  lines, and no simulated line. It's common at others. With tolerances 2, 3, 4, 5 and 6, 400 lines of
  5424 samples, and a budget halfway between the costs at 5 and 6, a simulated disk changed tolerance
  60 times. Empty space changed 144 times, against 124 when it wasn't even. Both would have fit
  with all at 6. README.md's only example is a dead detector.
- **The ground can't tell that a scene was withheld.** Its packet is byte for byte an empty scene's.
- **A lit view that's stuck at full scale wipes out the gain, unless it's marked `saturated`.** Adding
  400 samples of 16,383 to `[blackbody]` gives a gain of 0. README.md says to mark them "before
  packing", but not before fitting.
- **Two limits that the owner has already accepted are still there.** Adding 20 to the odd samples of
  `space` fits a noise of 10.7, and a dark view of only zeros makes that 1460-byte line take 5730.

## 2027-01-08, a second review, at bdd4fb9
Three more bugs, all in `fit_noise`, and each lets readings move too far with no warning. None was
found elsewhere. The code hasn't changed since the review above, so its bugs are still open.

### What was tried
This looked where the first review didn't, again from programs that import the package. These found
nothing:
- The same 90,000 packets, with forgeries, scans and fits, in builds with and without AVX-512. They
  agree. So did 1800 of them in a development build and under valgrind. README.md's scan example
  works as a release. ARM, Wasm and JavaScript builds compile, but weren't run.
- The dither, for patterns between nearby columns, lines and detectors, with seeds of 0 and 2^64 - 1
  and line numbers in large strides.
- One codec shared by threads, packets in reverse order, a packet inside another's calibration view,
  and packets of only 0s or 1s.
- Views of 20 million samples, a line with a million views, and tables for 20,000 detectors, which
  took up to 3 s and 1.8 GB. Noise in JSON with exponents or too many digits. Even scans of quiet
  detectors at their least budgets.
- Fits with correlated noise, a sloping lit view, a dark level below 0, and the views swapped.

The bugs came from shifting or scaling the counts of a good fit, and from joining two views.

### Bugs
`space` and `blackbody` are as above. Each case packs 5000 equal readings at tolerance 0.5, with seed
42. `max_count` is 16,383 unless it's given.

**1. A dark view that's clipped at any count but 0 gives a gain that isn't there.** That's a converter
whose lowest code is 1, or a user who adds an offset to get the "dark view that stays above 0" that
README.md asks for.
- Input: the dark view is `[1, 5, 2, 1, 1, 7, 1, 3].repeat(50)`, which is `space` less 399, with
  anything under 1 read as 1. The lit view is `space` plus 1. So the noise is 3.4 at every level. Pack
  readings of 16,000.
- Right: a noise of at most about 3.4, so readings move by at most 1. SPEC.md keeps them within the
  stated multiple of the detector's noise, and README.md says that a fit errs low. With 1 taken off
  every sample, the gain is 0 and they come back exactly.
- Seen: a gain of 0.0127 and a noise of 14.4. Readings move by 7. With a dark view of only 1s they
  move by 9, though one of only 0s is safe.
- It isn't chance, but it needs a detector whose noise is mostly read noise, and no bright lit view.
  With a steady noise of 4, all of 1000 simulated fits were high at 16,000: typically 5.3 times with
  the lit view at 400, and 1.7 times with it at 4000. With it at 12,000 they were about right.

**2. Clean views from a converter whose counts go in steps fit too high, or with no noise at all.**
That's a 12-bit converter that fills the top of a 16-bit word, so its counts are multiples of 16.
- Input: the dark view is `[100, 101, 100, 99, 100, 101, 100, 99, 100].repeat(50)`, and the lit view is
  `[350, 351, 350, 349].repeat(100)`, with every sample times 16. Both have a noise of about 11.
  `max_count` is 65,520. Pack readings of 64,000.
- Right: a noise of at most about 11 everywhere, so readings move by at most 5, for the same reasons as
  in bug 1. Without the factor of 16, the gain is 0. Nothing tells a user to shift such counts down.
- Seen: a dark variance of 0, a gain of 0.0263, and a noise of 40.5 at 64,000. Readings move by 20.
  NOTES.md's exact limit makes spikes of 4 in 9 of the dark samples, though they're only 1.5 standard
  deviations out.
- It needs noise of under about 0.8 of a step. With 0.7, views of 400 samples and the lit one 250 steps
  above the dark, 224 of 1000 simulated fits were over twice the true noise at 64,000. Another 168 had
  no noise, so nothing would be rounded. With the lit view 1000 steps above, 269 were high, by up to
  twice. Without the factor of 16, none was high or had no noise.

**3. One jump in the middle of a view is fitted as noise.** `fit_noise` takes one dark view, so a user
may well join two looks of equal length, and the detector's offset may have changed between them.
This is like the first review's bug 2, but needs no drift or second fault.
- Input A: the dark view is `space`, with 1000 added to its last 200 samples. The lit view is
  `blackbody`. Pack readings of 400.
- Input B: the dark view is `space`. The lit view is `blackbody` with its last 200 samples 0, as when
  one of its two frames is lost and filled in. Pack readings of 9000.
- Right: a noise of at most about 3.4 for A and 41 for B, or a refusal. README.md only allows for
  changes that are "too small to be a spike", and these are over 200 standard deviations. With the
  jump one sample later, A fits 3.0 and B fits 36.
- Seen: A fits 32, and readings move by 16, where 1 is allowed. B fits 421, and they move by 207,
  where 20 is allowed.

**The first review's bug 1 also happens in the dark view,** so try this when that's fixed. With
`[400, 9000]` and then 398 `dead` as the dark view, and `blackbody`, the noise is 2656 at every level.
Readings of 5000 move by 1326. With 403 as a third reading, they come back exactly.

### Known gaps, for the owner to decide
- **Reusing line numbers in each picture spoils averages over time, at the coarse tolerances.** NOTES.md
  says that such errors don't average out, but README.md doesn't, and the demo numbers lines by row.
  A steady line near 9000, with noise of 47, was sent 1000 times as number 17. At tolerance 4, its
  columns' averages were typically off by 58 counts, and by up to 93. With a new number each time it
  was 3 and 10. At tolerance 2 it was typically 12 against 2, and at 0.5 and 1 it made no difference.
- **A dark view that isn't dark makes dim readings move too far.** NOTES.md takes the noise below the
  dark view's level to be that view's. With the Moon, at a signal of 3000, in 240 of a space view's
  400 samples, a dark noise of 4 fits as 26. Readings of 400 move by 13, where 2 is allowed. In 160
  samples, it's left out. Only the fit's `dark_level` shows it, and README.md doesn't say to look there.
