# Notes

## Rules that must always hold
1. Every reading comes back within the stated multiple of its detector's noise.
2. Calibration views, and dead and saturated markers, come back exactly. A reading never turns into a
   marker.
3. Losing a scan line never changes how any other line decodes.
4. Rounding shifts an average by at most 1/256 of the allowed error, so smooth scenes form no bands.
5. A damaged packet, or one made with other settings, is refused. It doesn't crash the ground station.
6. A fit never panics.
7. A lit view that's left out does no harm, wherever it is in the list. A thin one never changes a fit
   or a refusal. A clipped one never changes a fit that had a gain above 0 from views that aren't
   clipped. Leaving out clipped views that aren't thin never costs a detector its fit.
8. Raising the floor and every reading by the same amount raises the dark level by that much, and
   changes nothing else.
9. A scan, even or not, never costs more than its budget. With the same lines, a larger budget is never
   refused where a smaller one wasn't, never withholds a scene that the smaller one sent, and never
   sends that scene coarser.
10. Every line of a scan, even or not, gets exactly the packet that packing it alone at its stated
    tolerance gives, with the scene emptied if withheld. No line passes its limit, and only optional
    scenes are withheld.
11. With equal priorities and no limits, if a whole scan would fit at one of the settings' tolerances,
    no line goes coarser than that, and no scene is withheld, whether or not the scan is even.
12. Asking for an even scan never changes a refusal or which scenes are withheld, and never makes a
    scene finer. No scene goes coarser than its priority's level: the coarsest tolerance that the moves
    gave any line of that priority, even one that was then withheld, or else the settings' finest.

## Other rules
- A line is one sweep of one detector, with its calibration views.
- `unpack` takes one whole packet, so the link has to mark where each starts and ends.
- Counts rise with the signal. A channel whose counts fall has to be inverted first.
- `pack` refuses a reading above `max_count`. A calibration view may hold any 16-bit values.
- A scene has at most `max_width` samples, which is 2^20 unless the settings say otherwise.
- A tolerance is from 0 to 1000, in hundredths. Errors are whole counts, so a reading whose allowed
  error is under one count comes back exactly.
- Steps narrow near 0 and `max_count`, so averages hold there too.
- If no tolerance fits, `pack_to_fit` fails, and says how many bytes the line needs.
- A packet is tied to the seed, `max_count`, its tolerance and its own detector's noise. Refitting
  another detector, or adding a tolerance, doesn't disturb it.
- Lines with the same detector and number get the same dither, so their errors don't average out.
- A fit leaves out markers, spikes, and lit views that aren't a count brighter than the dark view.
  Slow drift isn't counted as noise.
- A lit view that's left out, as thin, clipped or no brighter, doesn't count toward the step.
- A spike is over 9 median deviations plus 4 counts from its view's median. That's about six standard
  deviations for a noisy detector, but 13 for one with a count of noise.
- If two of a view's stretches between jumps are the longest, the first is fitted. One that's all one
  count, as a lost frame's filler is, counts as at most 15 readings long.
- A fit's variance and gain are each divided by 1 plus three relative standard errors. Its dark level
  is raised by three standard errors and rounded up to a step, though not past the dark view's readings.
- A fit's gain is 0 unless some lit view is clearly noisier than the dark one.
- The converter's rounding isn't counted as noise. A fit allows a variance of 1/4 for it, so a
  detector with well under half a count of noise is sent exactly.
- A dark view that's clipped at the floor lowers the gain by as much as the clipping could have raised
  it. If it has fewer than two readings above the floor, the gain is 0.
- Below the dark view's level, noise is taken to be the dark view's.
- A scan's line may be sent at its limit, if that's one of the settings' tolerances.
- In an even scan, a scene that can't go at its level goes as near as it can: at the coarsest
  tolerance, within the level and its limit, whose packet is no larger than at any finer one. It bends
  neither rule 9 nor rule 10 to get one grain, even if there are bytes to spare.
- A packet doesn't say that its scene was withheld, so the ground can't tell that from a scene that
  was empty to begin with. An empty scene is never reported as withheld, since that saves nothing.
