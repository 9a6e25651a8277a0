# noisepack
This package stops a weather imager from spending its downlink on random noise. It measures each
detector's noise, and rounds the detector's readings in steps that widen as that noise grows. You choose
how far a reading may move, as a multiple of its noise. On simulated weather, allowing half of the noise
takes a 14-bit sample to about 3.2 bits, where packing it exactly takes 7.8.

A seeded offset, the *dither*, is added before rounding and subtracted afterward, so smooth scenes keep
their averages and form no bands. Each scan line becomes one packet, which decodes by itself.

It's proved that each reading comes back within the chosen multiple of the noise that the settings
state, and that calibration views and markers come back exactly. That a fit finds a detector's true
noise is only tested. [What's proved](#whats-proved) and [What's only tested](#whats-only-tested) have
the details.

## Fit, pack and unpack
Add the package to a program with `stet add DIR weather/noisepack`, where DIR is this folder.

```stet
import weather/noisepack { Codec, Line, Settings, dead, saturated }

fn main() {
  // Fit a detector's noise to a dark view and a lit one. Each should have hundreds of samples.
  space = [u16(398), 404, 401, 395, 400, 406, 397, 402].repeat(50)
  blackbody = [u16(9010), 8935, 9062, 8990, 9048, 8951, 9003, 8977].repeat(50)
  noise = noisepack.fit_noise(space, [blackbody])
  Console.print("The dark level is {noise.dark_level}, and the gain is {noise.gain}.")
  Console.print("A reading of 7800 has a noise of {noise.sigma(7800).to_fixed(1)} counts.")

  // The satellite and the ground each build this, from the same settings.
  codec = Codec(Settings { detectors: [noise], max_count: 16_383, seed: 42 })

  // Pack a line, so that no reading moves by more than half of its noise.
  scene: List<u16> = [1500, 1512, dead, 7800, saturated]
  line = Line { detector: 0, number: 17, calibration: [[399, 403], [9004, 8968]], scene }
  packet = codec.pack(line, 0.5)

  // Unpack it on the ground.
  received = codec.unpack(packet)
  Console.print("{scene} came back as {received.line.scene}.")
}
```
```text
The dark level is 401, and the gain is 0.160228.
A reading of 7800 has a noise of 34.6 counts.
[1500, 1512, 65534, 7800, 65535] came back as [1497, 1508, 65534, 7783, 65535].
```

1. **Fit** each detector's noise. A *view* is a list of samples of something steady. The dark view is of
   no signal, such as deep space, and each lit view is of a source such as a blackbody. The fit gives the
   *dark level*, which is the count with no signal, the variance there, and the *gain*, which is the
   variance that each count of signal adds. Read [Getting a good fit](#getting-a-good-fit) before you
   use real views, since a fit that's too high rounds real signal away.
2. **Pack** each line, which is one sweep of one detector, with its calibration views. A sample is a
   reading, or one of the markers `dead` and `saturated`, which print as 65534 and 65535. The *tolerance*
   is how far a reading may move, as a multiple of its noise's standard deviation.
3. **Unpack** each packet, in any order. `unpack` takes one whole packet, so the link has to mark where
   each starts and ends.

| Call | What it does |
|-|-|
| `fit_noise(dark_view, lit_views, floor: 0)` | Fits read noise and shot noise. If it fails, as for a dead detector, use `Noise.zero()`, which is lossless. |
| `Codec(settings)` | Builds a table for each detector and tolerance. |
| `codec.pack(line, tolerance)` | Packs a line. The tolerance has to be in the settings, which have 0.5, 1, 2 and 4 by default. |
| `codec.pack_to_fit(line, max_bytes)` | Uses the finest tolerance that fits, for when the link is tight. If none does, it fails, and says how many bytes the line needs. |
| `codec.pack_scan(lines, budget, overhead: 0, is_even: false)` | Fits a whole scan into one budget, as [shown below](#fitting-a-scan-into-a-budget). |
| `codec.unpack(packet)` | Returns the line and its tolerance. It refuses a damaged packet, or one from other settings. |

When you pack real lines:
- **Give each picture new line numbers.** Lines with the same detector and number get the same dither,
  so their errors don't average out. With one number reused, an average of 1000 pictures at tolerance 4
  was off by about 58 counts, against 4 with new numbers.
- **Replace a converter's full-scale value with `saturated`,** since only `dead` and `saturated` are
  markers.
- **Send the `Settings` to the ground as JSON.** Read hand-written ones with `json.decode_strict`, since
  `json.decode` skips a misspelled `tolerances` and uses the default.

To try the package without a satellite, use the module `simulator`, which has noisy detectors and a
cloudy scene. `stet build demo/main.stet -o tmp/demo && tmp/demo` calibrates a simulated imager, and
sends a picture over a bad link.

## Getting a good fit
A fit that's too high lets readings move too far, and one that's too low only costs bits. So a fit errs
low, and more so the shorter its views are. For the smallest packets, use a dark view that stays above
the floor, and lit views that stay below saturation.

### Before you fit
- **Mark full scale as `saturated` before fitting,** as well as before packing. A lit view that's stuck
  at 16,383 can leave a gain of 0.
- **Mark lost samples `dead`.** If over half of a dark view is filler, the real readings look like
  spikes, and the fit can be too high.
- **State the `floor` if your lowest possible count isn't 0,** as when a converter's lowest code is 1, or
  you've added an offset. The fit doesn't guess it, and a floor that isn't stated can make a fit too
  high. A dark view that was clipped at 1 made a steady noise of 3.4 fit as 14.4 at 16,000. For the fit,
  a reading below the floor is taken to be at it.
- **Invert a channel whose counts fall** as its signal rises.

### After you fit
- **Look at the `dark_level`.** Below that level, the noise is taken to be the dark view's, so a dark
  view that isn't dark lets dim readings move too far. With the Moon in over half of a space view, a dark
  noise of 4 fitted as 26.
- **Look for a `gain` of 0.** Views that can't show the gain, such as a dark view of only zeros or a very
  dim lit view, aren't refused, and get 0. That's safe, and right for some detectors. But it's costly if
  the noise does grow with the signal. After a dark view of only zeros, one scene took 8.1 bits a sample
  in place of 2.0.

### Which views count
1. A view is *thin* if fewer than 16 of its samples are readings, or more than 9 in 10 are markers. Spikes
   count as readings here. A thin dark view fails with `:no_dark_readings`, and a thin lit view is left
   out.
2. A lit view is *clipped* if more than 1 in 100 of its samples are `saturated`, not counting `dead`
   ones. Such a view looks too quiet. So if the lit views that aren't clipped give a gain above 0, their
   fit is the answer. Otherwise the clipped ones are fitted too.
3. A lit view that isn't at least a count brighter than the dark view is left out.

A fit with no lit view left fails with `:no_brighter_view`.

Counts may go in steps, as when 12 bits fill the top of a 16-bit word. The *step* is the largest whole
number that divides every difference between the readings of the views that count, so a single reading
off that grid hides it, even a spike. The fit's rules then measure in steps wherever this page or
NOTES.md says counts. Its answer is still in counts.

### Which samples count
Markers and spikes are left out, and slow drift isn't counted as noise. A *spike* is a reading that's
over 9 median deviations plus 4 counts from its view's median. That's about 6 standard deviations for a
noisy detector, and 13 for one with a count of noise.

A view is then cut at its jumps, and only its longest stretch is fitted. Jumps come from joining two
looks, from a lost frame, or from a dropout or a cosmic ray in a view that drifts. Take the differences
between neighboring readings, skipping markers. A *jump* is one that's over 5 times their upper quartile,
plus 4 counts. That's about 8 standard deviations for a noisy detector, and 14 for one with a count of
noise. A spike that's left out makes no cut.

This has three limits:
- **Small, fast changes are fitted as noise,** and readings may move by that much. That's whatever changes
  from one sample to the next, and is too small to be a spike or a jump. It includes small spikes, the
  drift across a short dropout, and a steady offset between odd and even samples. One such offset of 10
  counts made a dark noise of 4 fit as about 6.
- **Jumps have to be under a quarter of the differences,** and a spike counts as two. So a view of 16
  readings may have 3. The more there are, the larger they have to be, and the lower the fit.
- **The longest stretch gives the view's level too.** If the other views or the scenes were taken at
  another offset, the fit can be too high.

## Fitting a scan into a budget
```stet
import weather/noisepack { Codec, Line, Noise, ScanLine, Settings }

fn line_of(number: u64, samples: [u16]) -> Line {
  Line { detector: 0, number, calibration: [[399, 403]], scene: samples.repeat(100) }
}

fn main() {
  noise = Noise { dark_level: 400, dark_variance: 16, gain: 0.25 }
  codec = Codec(Settings { detectors: [noise], max_count: 16_383, seed: 42 })

  space = ScanLine { line: line_of(1, [398, 404, 401, 395]), is_optional: true }
  sea = ScanLine { line: line_of(2, [1500, 1512, 1481, 1507]) }
  storm = ScanLine { line: line_of(3, [9010, 9335, 9762, 9290]), priority: 9, limit: 1.5 }

  scan = codec.pack_scan([space, sea, storm], budget: 400, overhead: 6)
  Console.print("The scan costs {scan.cost} bytes.")
  for sent in scan.lines {
    number = codec.unpack(sent.packet).line.number
    scene = if sent.is_withheld { "withheld" } else { "within {sent.tolerance} x noise" }
    Console.print("Line {number} takes {sent.packet.size}, and its scene is {scene}.")
  }
}
```
```text
The scan costs 395 bytes.
Line 1 takes 23, and its scene is withheld.
Line 2 takes 93, and its scene is within 4.00 x noise.
Line 3 takes 261, and its scene is within 1.00 x noise.
```

A line's `priority` is from 0, the default, to 255, which matters most. Its `limit` is the coarsest
tolerance allowed for it. The cost is the packets' bytes, plus the link's `overhead` for each.

Every line starts at the settings' finest tolerance. Then these moves are made, one at a time, until
the cost is within the budget. Spare bytes aren't handed back.
1. **Coarsen.** A line's next move is to the finest coarser tolerance that's within its limit and makes
   its packet smaller. The lowest priority goes first, then the move to the finest tolerance, then
   the most bytes saved, then the latest line. So lower priorities give all they can before a higher
   one gives anything.
2. **Withhold,** once no line can be coarsened. Of the optional lines where it saves something, the
   lowest priority goes first, then the latest. The line is sent at the finest tolerance with an
   empty scene, so the ground still gets its number and calibration views.

If the moves run out, `pack_scan` fails with `:no_room(needed)`, the least budget that would do. That's
an i128, so try again with `Size(needed)`. Whatever the budget, the first bad line fails it with
`:bad_line`, its position from 0, and the first of these that applies:

| Reason | Meaning |
|-|-|
| `:cannot_pack(reason)` | `pack` would refuse the line, for that reason. |
| `:limit_too_fine` | Its limit is finer than all the settings' tolerances. |
| `:repeat` | An earlier line has the same detector and number. |

## Sending a picture with one grain
The moves leave neighboring lines at different tolerances, so a picture comes down streaked. Pass
`is_even: true` if its texture matters more than its detail, as it does to a cloud mask that looks at
texture. Leave it off to make the most of the link.

The moves are the same. A priority's *level* is then the coarsest tolerance that they gave any of its
lines, even one that was then withheld, or else the settings' finest. Every scene that's sent goes at
its priority's level, whichever detector it's from, apart from the two cases below. So give lines
that should match the same priority.

```stet
import weather/noisepack { Codec, Line, Noise, ScanLine, Settings }

fn line_of(number: u64, samples: [u16]) -> ScanLine {
  ScanLine { line: Line { detector: 0, number, calibration: [[399, 403]], scene: samples.repeat(100) } }
}

fn main() {
  noise = Noise { dark_level: 400, dark_variance: 16, gain: 0.25 }
  codec = Codec(Settings { detectors: [noise], max_count: 16_383, seed: 42 })

  space = line_of(1, [398, 404, 401, 395])
  sea = line_of(2, [1500, 1512, 1481, 1507])
  cloud = line_of(3, [9010, 9335, 9762, 9290])

  for is_even in [false, true] {
    scan = codec.pack_scan([space, sea, cloud], budget: 624, is_even: is_even)
    Console.print("{scan.lines.map(sent => sent.tolerance)} costs {scan.cost} bytes.")
  }
}
```
```text
[0.50, 0.50, 1.00] costs 571 bytes.
[1.00, 1.00, 1.00] costs 495 bytes.
```

An even scan has the same refusals and withholds the same scenes. No scene is finer, and no packet is
larger. The answer gives each line's own tolerance, and the cost of what's really sent. The bytes that
are freed aren't handed back, so more of the link is idle.

**A scene stays finer than its level in two cases,** which its `tolerance` shows:
- The level is past its `limit`.
- Its packet is larger at the level than at some finer tolerance, which could put the scan over its
  budget. A dead detector's can be larger by a byte. **A live line can stay finer too,** most of all when
  the tolerances are close together. It stays finer even if there are bytes to spare, since otherwise a
  larger budget would send it coarser than a smaller one does.

It then goes as near as it can: at the coarsest tolerance, within the level and its limit, whose packet
is no larger than at any finer one.

## What's proved
These are proved of the code that callers run, for all settings, lines and packets. A reading's
*noise* here is the noise that the settings state, at the original reading. **Nothing proves that a fit
is the detector's true noise.** If a fit is too high, readings move too far.

### Lines
- **A line comes back.** `unpack` accepts any packet from `pack` or `pack_to_fit` with the same settings,
  and needs no other packet. The detector, number, width, calibration views and markers are exact.
  Each reading is within the tolerance times its noise, and isn't above `max_count`, so it's never a
  marker. See `line_comes_back` and the two lemmas after it in promises/lines.stet.
- **Rounding keeps averages, if the dither is spread evenly.** A reading's mean over all 256 dithers is
  off by at most 1/256 of its allowed error (`average_is_kept` in internal/companding.stet). The
  dither's spread is only tested.
- **No good line is refused.** `pack` fails just when the detector or tolerance is unknown, the scene
  is too wide, or a reading is above `max_count`.
- **`pack_to_fit` uses the finest tolerance that fits,** and is never over `max_bytes`. It refuses a
  good line only if none fits.
- **`unpack` accepts a packet only if its checksum is good and it has these settings' fingerprint.**
  Even a forged packet's scene is as wide as its header says, and no wider than `max_width`.

### Scans
The first five rules hold whether or not a scan is even. See the claims on `pack_scan`, and
promises/scans.stet.

- **A scan is never over its budget,** and the cost that it states is right. Each line gets the packet
  that `pack` gives at its stated tolerance, with the scene emptied if withheld. No line passes its
  limit, and only optional scenes are withheld.
- **A larger budget is no worse.** It's never refused where a smaller one wasn't, never withholds a
  scene that the smaller one sent, and never sends that scene coarser.
- **With equal priorities and no limits, no line goes coarser than a tolerance at which the whole scan
  would fit.** Such a scan isn't refused unless a line is bad, and no scene is withheld.
- **A scan fails with `:bad_line` just when it has one.** It names the first, with the first of the
  three reasons that applies.
- **`:no_room` gives the least budget that `pack_scan` would accept** for that scan.
- **Asking for an even scan changes no refusal and no withheld line.** It withholds no other scene, and
  makes no scene finer and no packet larger.
- **An even scan's scenes go at their priority's level,** and never coarser. A scene stays finer only
  if the level is past its limit, or its packet is larger there than at a finer tolerance. It then goes
  as near as it can. If no scene of a priority is withheld, its level is the coarsest tolerance that
  its lines get when the scan isn't even.

**Which moves a scan makes is only tested.** So it isn't proved that priorities are heeded, that
optional scenes are withheld before a scan is refused, or that a priority with a withheld scene gets
the right level.

### Fits
- **No fit rests on a thin view.** Adding thin lit views anywhere in the list never changes a fit or a
  refusal, and a fit fails with `:no_dark_readings` just when its dark view is thin
  (`thin_views_are_not_fitted` in promises/fits.stet). That other views get a fit is only tested.
- **Raising the floor and every reading by the same amount raises the dark level by that much.** The
  variance, the gain and any refusal stay the same (`offset_moves_only_dark_level` in promises/fits.stet).
- **Clipped views don't change a fit that has a gain without them.** If the lit views that aren't
  clipped give a gain above 0, adding clipped ones anywhere in the list changes nothing
  (`clipped_views_spoil_no_fit` in promises/fits.stet). Otherwise clipped views that aren't thin are
  fitted too, and can still spoil the answer (`choose_and_estimate` in internal/fitting.stet). Which views
  give a gain, and how much, is only tested.

### Crashes
- **`fit_noise`, `Codec(settings)`, `pack`, `pack_to_fit`, `pack_scan` and `unpack` can't panic or loop
  forever,** short of running out of memory. For `fit_noise`, part of that rests on a check on every
  call: an estimate that's out of range would be replaced by the value that gives the least noise.

All these proofs take the claims of Stet's libraries as given. They also use two facts about rounding
that the compiler checks case by case at each build (internal/proofs/windows.stet).

## What's only tested
Tests check each of these, and no proof does.

- `Settings` reach the ground unchanged as JSON.
- The dither is spread evenly, so that a real scene's averages hold and it forms no bands.
- The fit is near the true noise, and errs low, so that readings stay within their true noise
  too. test/fit_errs_low.stet tries 4000 simulated setups. A fit is an estimate, and about 2 in 1000
  are high by chance. For the worst setups it's about 7 in 100, as when the dark view is very short,
  or the lit views are only just clearly noisier. slow/hot_fit_errs_low.stet, which the gate doesn't
  run, tries 1000 that also have a view near full scale. Those setups have no spikes, drift or dead
  samples.
- A fit errs low despite strays, jumps, drift, a stated floor or counts that go in steps, within the
  limits in [Getting a good fit](#getting-a-good-fit). api_tests/fit.tests draws a few hundred views of
  each kind.
- The fit's estimates are always in range, and it fails with `:no_brighter_view` only if no lit view
  counts.
- Damage changes the checksum, and other settings change the fingerprint. Each has 32
  bits, so they miss about one accident in 4 billion, and don't catch forgery.
- `pack`, `pack_to_fit` and `unpack` give the right reason for a refusal, and a scan passes
  on `pack`'s. A forged packet gives no reading above `max_count`.
- A scan's moves are just those described, in that order, and so priorities are heeded.
  Generated scans are compared with a model that makes one move at a time, at each budget where the
  answer changes, both even and not. test/full_scan.stet packs 86,784 narrow lines, and
  slow/full_width_scan.stet, which the gate doesn't run, packs as many of 5424 samples.
- This page's examples run as shown (test/readme.sh).
- Packets are small, and steps use nearly all that the noise allows. A codec that never
  rounded would pass the proofs.
- The format doesn't drift. Packets and refusals are compared with those of the plain version
  in internal/plain/, on simulated weather, generated lines and forged packets.

slow/every_window.stet checks the rounding's main fact again, without the prover, for every pair of
steps. It takes some minutes, so the gate doesn't run it.

## Speed and size
These times are for one core of an AMD EPYC with AVX-512. Without AVX-512, a scan takes nearly three
times as long, and the packets are the same.

`stet build bench/scan.stet -o tmp/scan && tmp/scan` times a full-disk scan: it fits 320 detectors,
builds both ends' tables, and packs and unpacks 16 images of 5424 by 5424 14-bit samples. That takes
about 0.72 s, of which fitting and the tables are under 2%. Each end's tables take about 3 MB.

`stet build bench/main.stet -o tmp/bench && tmp/bench` times one such image at each tolerance:

| Tolerance | Bits a sample | Packs, million samples a second | Unpacks |
|-|-|-|-|
| 0 (lossless) | 7.76 | 530 | 1020 |
| 0.5 | 3.21 | 1340 | 1400 |
| 1 | 2.29 | 1300 | 1750 |
| 2 | 1.73 | 1120 | 1950 |
| 4 | 1.50 | 1300 | 2100 |

bench/budget.stet fits a full disk of 86,784 lines into budgets from ample to impossible. On an Intel
Xeon, `pack_scan` takes up to 1.3 times as long as packing each line once at every tolerance. With
lines of only 400 samples it's up to 1.8 times, or about twice if the settings have one tolerance.
An even scan adds at most one more packing of each line.

bench/unusual.stet times lines that are nothing like an image's, such as tiny or random ones.

Rounding adds noise of its own: a tolerance of 0.5 raises the total by about 4%, and 1 by about 15%.
A dithered reading takes at least about 1.35 bits, so tolerances above 4 gain little.

## Where things are
The packet format is at the top of noisepack.stet, which packs and unpacks a line. scan.stet packs a
scan, and internal/planning.stet decides what gives way.

The rest is in internal/. There, fitting.stet chooses a fit's views, single_view.stet summarizes each
one, and estimating.stet works out the noise. companding.stet explains the tables, and rounding.stet and
windows.stet explain how a code is worked out from one. plain/ has slow models for tests to compare with.

promises/ has the lemmas that callers can rely on, and proofs/ and internal/proofs/ have those that only
serve other proofs. internal/layout.stet and internal/rice_format.stet state what the tuned code is proved
against. `stet doc FILE --code` prints a file without its proofs.

| A test of | Goes in |
|-|-|
| Fits or scans, as a caller sees them | api_tests/ |
| Lines and packets | noisepack.tests |
| One module's insides | The .tests file beside that module |
| A built program, at full size or with real vector code | test/, whose scripts `stet test --scripts` runs |
| The same, if it takes too long for the gate | slow/ |

support/ has the simulated imagery, the true noise and the timer, which tests and benchmarks share.
