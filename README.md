# noisepack
Stops a weather imager from spending its downlink on noise. It fits each detector's noise from
calibration views, and rounds readings in steps that widen as that noise grows. A seeded dither is
added before rounding and subtracted afterward, so smooth scenes keep their averages and form no
bands. Each scan line becomes one packet, which decodes by itself.

## Using it
Add it to a program with `stet add DIR weather/noisepack`, where DIR is this folder.

```stet
import weather/noisepack { Codec, Line, Settings, dead, saturated }

fn main() {
  // Real views should have hundreds of samples. The shorter they are, the lower the fit.
  space = [u16(398), 404, 401, 395, 400, 406, 397, 402].repeat(50)
  blackbody = [u16(9010), 8935, 9062, 8990, 9048, 8951, 9003, 8977].repeat(50)
  noise = noisepack.fit_noise(space, [blackbody])

  // The satellite and the ground each build this, from the same settings.
  codec = Codec(Settings { detectors: [noise], max_count: 16_383, seed: 42 })

  scene: List<u16> = [1500, 1512, dead, 7800, saturated]
  line = Line { detector: 0, number: 17, calibration: [[399, 403], [9004, 8968]], scene }
  packet = codec.pack(line, 0.5)  // No reading moves by more than half of its noise.
  Console.print("{codec.unpack(packet).line.scene}")
}
```

| Call | What it does |
|-|-|
| `fit_noise(dark_view, lit_views)` | Fits read noise and shot noise. If it fails, as for a dead detector, use `Noise.zero()`, which is lossless. |
| `Codec(settings)` | Builds a table for each detector and tolerance. `Settings` can be sent as JSON. |
| `codec.pack(line, tolerance)` | Packs a line. A tolerance is a multiple of the noise's standard deviation, and has to be in the settings, which have 0.5, 1, 2 and 4 by default. |
| `codec.pack_to_fit(line, max_bytes)` | Uses the finest tolerance that fits, for when the link is tight. |
| `codec.unpack(packet)` | Returns the line and its tolerance. It refuses a damaged packet, or one from other settings. |

Only `dead` and `saturated` are markers, so replace a converter's full-scale value with `saturated`
before packing. The module `simulator` has noisy detectors and a cloudy scene to try it on.

`stet build demo/main.stet -o tmp/demo && tmp/demo` calibrates a simulated imager, and sends a
picture over a bad link.

## Speed and size
These times are for one core of an AMD EPYC with AVX-512. Without AVX-512, a scan takes nearly three
times as long, and the packets are the same.

`stet build bench/scan.stet -o tmp/scan && tmp/scan` times a full-disk scan: it fits 320 detectors,
builds both ends' tables, and packs and unpacks 16 images of 5424 by 5424 14-bit samples. That takes
about 0.72 s, of which fitting and the tables are under 0.01 s. Each end's tables take about 3 MB.

`stet build bench/main.stet -o tmp/bench && tmp/bench` times one such image at each tolerance:

| Tolerance | Bits a sample | Packs, million samples a second | Unpacks |
|-|-|-|-|
| 0 (lossless) | 7.76 | 530 | 1020 |
| 0.5 | 3.21 | 1340 | 1400 |
| 1 | 2.29 | 1300 | 1750 |
| 2 | 1.73 | 1120 | 1950 |
| 4 | 1.50 | 1300 | 2100 |

bench/unusual.stet times lines that are nothing like an image's, such as tiny or random ones.

Rounding adds noise of its own: a tolerance of 0.5 raises the total by about 4%, and 1 by about 15%.
A dithered reading takes at least about 1.35 bits, so tolerances above 4 gain little.

## What's proved
- The table that's looked up for a detector and tolerance was built for just those.
- No packet can make `unpack` panic or loop forever, short of running out of memory.
- A packet from `pack_to_fit` is never over `max_bytes`.
- For any noise, tolerance and dither, the plain table in internal/plain/ rounds and restores each
  reading to within the tolerance times its stated noise. The result is never above `max_count`, so
  it's never a marker. Only the tests use that table. The package uses a tuned one.

## What's only tested
- That the tuned table keeps that bound, and never gives a marker. For each table that's tried,
  every reading is rounded and restored with every dither, and has to match the plain table.
  slow/every_window.stet checks the fact that the tuned rounding rests on, for every pair of steps.
- That a packet carries its codes unchanged, and that both ends use the same dither, so that the
  bound holds from `pack` to `unpack`.
- That packets and refusals are just those of the plain version, on simulated weather, generated
  lines and forged packets, and that a fit sums up each view as the plain version does.
- That calibration views and markers come back exactly.
- That lines decode the same whichever others are lost. `unpack` sees just one packet, and can't
  change the codec.
- That a reading's mean over all dithers is within 1/256 of a step of the original.
- That the fit is near the true noise, and errs low. It's an estimate, so it can be high by chance.
- That damaged packets and other settings are refused. A 32-bit checksum and fingerprint catch
  accidents, and not forgery.
- That `Codec(settings)`, `pack` and `fit_noise` don't panic. Their remaining bounds and overflow
  checks are made at run time.

The packet format is at the top of noisepack.stet. In internal/, companding.stet explains the
tables, and rounding.stet and windows.stet explain how a code is worked out from one.
