# noisepack
Rounds a weather imager's readings in steps matched to each detector's noise, and packs each scan
line by itself. SPEC.md is the brief, and NOTES.md has the rules.
