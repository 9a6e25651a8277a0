# Notes

## Open questions
SPEC.md is a brief, so these were decided here. Each is the owner's to overturn.
- **Which noise does the bound use?** The fitted noise at the original reading. The true noise can't
  be known, so the fit errs toward too little noise, which costs bits and not accuracy.
- **What is a scan line?** One sweep of one detector, with its calibration views, as in a whisk-broom
  imager. For a push-broom imager, a line would be a stretch of one detector's track.
- **Who marks where a line starts?** The link. A line packs to one packet, and `unpack` takes one
  whole packet.
- **Do counts rise with the signal?** They're taken to. A channel whose counts fall has to be
  inverted first.

## Rules that must always hold
1. Every reading comes back within the stated multiple of its detector's noise.
2. Calibration views come back exactly.
3. Dead and saturated markers come back exactly, and a reading never turns into one.
4. Losing a scan line never changes how any other line decodes.
5. Rounding doesn't shift averages, so a smooth scene forms no bands.
6. A damaged packet, or one made with other settings, is refused. It doesn't crash the ground station.

## Other rules
- `pack` refuses a reading above `max_count`. A calibration view may hold any 16-bit values.
- A scene has at most `max_width` samples, which is 2^20 unless the settings say otherwise.
- A tolerance is from 0 to 1000, in hundredths. Errors are whole counts, so a reading whose allowed
  error is under one count comes back exactly.
- Steps narrow near 0 and `max_count`, so averages hold there too.
- If no tolerance fits, `pack_to_fit` fails, and says how many bytes the line needs.
- A packet is tied to the seed, `max_count`, its tolerance and its own detector's noise. Refitting
  another detector, or adding a tolerance, doesn't disturb it.
- Lines with the same detector and number get the same dither, so their errors don't average out.
- A fit leaves out markers, spikes of over about six standard deviations, and lit views that aren't a
  count brighter than the dark view. Slow drift isn't counted as noise.
- A fit's variance and gain are each divided by 1 plus three relative standard errors. Its dark level
  is raised by three standard errors, though not past the dark view's readings.
- A fit's gain is 0 unless some lit view is clearly noisier than the dark one, which views of under
  about eight samples seldom show.
- The converter's rounding isn't counted as noise. A fit allows a variance of 1/4 for it, so a
  detector with well under half a count of noise is sent exactly.
- A dark view that's clipped at 0 lowers the gain by as much as the clipping could have raised it. If
  it has fewer than two readings above 0, the gain is 0.
- A fit never panics. If an estimate were out of range, it would get the value with the least noise.
- Below the dark view's level, noise is taken to be the dark view's.
