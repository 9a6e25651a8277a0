// What's proved of `fit_noise`.
part of noisepack

// No fit rests on a thin view. Lit ones change no fit and no refusal, wherever they are, and a dark
// one is refused, in a way that no other is.
pub proof fn thin_views_are_not_fitted(dark_view: [u16], lit_views: [List<u16>], floor: Count) {
  spec with_thin = fit_noise(dark_view, lit_views, floor)
  spec without_thin = fit_noise(dark_view, lit_views.filter(view => not is_thin(view)), floor)
  claim if without_thin returns fit { with_thin succeeds and with_thin == fit }
  claim if without_thin fails :no_dark_readings { with_thin fails :no_dark_readings }
  claim if without_thin fails :no_brighter_view { with_thin fails :no_brighter_view }
  claim (with_thin fails :no_dark_readings) == is_thin(dark_view)

  fitting.thin_views_are_filtered(lit_views, floor)
}

// Whether fewer than 16 of a view's samples are readings, or more than 9 in 10 are markers.
pub spec fn is_thin(view: [u16]) -> Bool {
  marker_count = view.count(sample => sample == dead or sample == saturated)
  view.size - marker_count < 16 or 10 * marker_count > 9 * view.size
}

// If the lit views that aren't clipped give a gain, the others change nothing, wherever they are.
pub proof fn clipped_views_spoil_no_fit(dark_view: [u16], lit_views: [List<u16>], floor: Count) {
  spec unclipped = lit_views.filter(view => not is_clipped(view))
  claim if fit_noise(dark_view, unclipped, floor) returns fit {
    if fit.gain > 0 { fit_noise(dark_view, lit_views, floor) == fit }
  }

  fitting.clipped_views_are_filtered(lit_views, floor)
}

// Whether more than 1 in 100 of a lit view's samples are saturated. Dead ones aren't counted.
pub spec fn is_clipped(lit_view: [u16]) -> Bool {
  100 * lit_view.count(sample => sample == saturated) > lit_view.count(sample => sample != dead)
}

// Raising the floor and every reading by the same amount raises the dark level by that much, and
// changes nothing else.
pub proof fn offset_moves_only_dark_level(
  dark_view: [u16],
  lit_views: [List<u16>],
  floor: Count,
  raised_dark_view: [u16],
  raised_lit_views: [List<u16>],
  raised_floor: Count,
) {
  spec rise = raised_floor - floor

  require is_raised_by(rise, dark_view, raised_dark_view)
  require raised_lit_views.size == lit_views.size
  require every i, view in lit_views { is_raised_by(rise, view, raised_lit_views[i]) }

  spec original = fit_noise(dark_view, lit_views, floor)
  spec raised = fit_noise(raised_dark_view, raised_lit_views, raised_floor)
  claim if original returns fit {
    raised succeeds
      and raised.dark_level == fit.dark_level + rise
      and raised.dark_variance == fit.dark_variance
      and raised.gain == fit.gain
  }

  claim if original fails :no_dark_readings { raised fails :no_dark_readings }
  claim if original fails :no_brighter_view { raised fails :no_brighter_view }

  // With their floors taken off, the views are the same.
  prove fitting.less_floor(raised_dark_view, raised_floor) == fitting.less_floor(dark_view, floor)
  prove fitting.each_less_floor(raised_lit_views, raised_floor)
    == fitting.each_less_floor(lit_views, floor)
}

// Whether each reading is that much higher and still a reading, and each marker is the same.
pub spec fn is_raised_by(rise: Int, view: [u16], raised: [u16]) -> Bool {
  raised.size == view.size and every i, sample in view {
    if sample < dead {
      raised[i] == sample + rise and raised[i] < dead
    } else {
      raised[i] == sample
    }
  }
}
