# Notes

## Rules that must always hold
1. Every reading comes back within the stated multiple of its detector's noise.
2. Calibration views, and dead and saturated markers, come back exactly. A reading never turns into a
   marker.
3. Losing a scan line never changes how any other line decodes.
4. Rounding shifts an average by at most 1/256 of the allowed error, so smooth scenes form no bands.
5. A damaged packet, or one made with other settings, is refused. It doesn't crash the ground station.
6. A fit never panics.
7. A lit view that's left out does no harm, wherever it is in the list. A thin one never changes a fit
   or a refusal. A clipped one never changes a fit that had a gain above 0 from views that aren't
   clipped. Leaving out clipped views that aren't thin never costs a detector its fit.
8. Raising the floor and every reading by the same amount raises the dark level by that much, and
   changes nothing else.
9. A scan, even or not, never costs more than its budget. With the same lines, a larger budget is never
   refused where a smaller one wasn't, never withholds a scene that the smaller one sent, and never
   sends that scene coarser.
10. Every line of a scan, even or not, gets exactly the packet that packing it alone at its stated
    tolerance gives, with the scene emptied if withheld. No line passes its limit, and only optional
    scenes are withheld.
11. With equal priorities and no limits, if a whole scan would fit at one of the settings' tolerances,
    no line goes coarser than that, and no scene is withheld, whether or not the scan is even.
12. Asking for an even scan never changes a refusal or which scenes are withheld, and never makes a
    scene finer. No scene goes coarser than its priority's level: the coarsest tolerance that the moves
    gave any line of that priority, even one that was then withheld, or else the settings' finest.

## Other rules

### Lines
- A calibration view may hold any 16-bit values, even above `max_count`.
- A scene has at most `max_width` samples, which is 2^20 unless the settings say otherwise.
- A tolerance is from 0 to 1000, in hundredths. Errors are whole counts, so a reading whose allowed
  error is under one count comes back exactly.
- Steps narrow near 0 and `max_count`, so averages hold there too.
- A packet is tied to the seed, `max_count`, its tolerance and its own detector's noise. Refitting
  another detector, or adding a tolerance, doesn't disturb it.

### Fits
- If two of a view's stretches between jumps are the longest, the first is fitted. One that's all one
  count, as a lost frame's filler is, counts as at most 15 readings long.
- A fit's variance and gain are each divided by 1 plus three relative standard errors. Its dark level
  is raised by three standard errors and rounded up to a step, though not past the dark view's readings.
- A fit's gain is 0 unless some lit view is clearly noisier than the dark one.
- The converter's rounding isn't counted as noise. A fit allows a variance of 1/4 for it, so a
  detector with well under half a count of noise is sent exactly.
- A dark view that's clipped at the floor lowers the gain by as much as the clipping could have raised
  it. If it has fewer than two readings above the floor, the gain is 0.

### Scans
- A packet doesn't say that its scene was withheld, so the ground can't tell that from a scene that
  was empty to begin with. An empty scene is never reported as withheld, since that saves nothing.
