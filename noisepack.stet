// Rounds a weather imager's readings in steps matched to each detector's noise.

pub module
