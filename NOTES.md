# Notes

## Open questions
SPEC.md is a brief, so these were decided here. Each is the owner's to overturn.
- **Which noise does the bound use?** The fitted noise at the original reading. The true noise can't
  be known, so the fit errs toward too little noise, which costs bits and not accuracy.
- **What is a scan line?** One sweep of one detector, with its calibration views, as in a whisk-broom
  imager. For a push-broom imager, a line would be a stretch of one detector's track.
- **Who marks where a line starts?** The link. A line packs to one packet, and `unpack` takes one
  whole packet.
- **Do counts rise with the signal?** They're taken to. A channel whose counts fall has to be
  inverted first.

## Rules that must always hold
1. Every reading comes back within the stated multiple of its detector's noise.
2. Calibration views come back exactly.
3. Dead and saturated markers come back exactly, and a reading never turns into one.
4. Losing a scan line never changes how any other line decodes.
5. Rounding doesn't shift averages, so a smooth scene forms no bands.
6. A damaged packet, or one made with other settings, is refused. It doesn't crash the ground station.
