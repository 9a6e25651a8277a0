// Why thin and clipped views can be left out before the floor is taken off, or after.
part of fitting

spec fn has_gain(fit: Noise?) -> Bool { fit is some(noise) and noise.gain > 0 }

// The lit views that aren't thin, less the floor.
pub spec fn usable_of(lit_views: [List<u16>], floor: Count) -> [List<u16>] {
  each_less_floor(lit_views, floor).filter(view => not is_thin(view))
}

pub proof fn thin_views_are_filtered(lit_views: [List<u16>], floor: Count) {
  claim usable_of(lit_views.filter(view => not is_thin(view)), floor) == usable_of(lit_views, floor)

  if lit_views.last() is some(last) {
    floor_keeps_markers(last, floor)
    thin_views_are_filtered(lit_views[..lit_views.size - 1], floor)
  }
}

pub proof fn clipped_views_are_filtered(lit_views: [List<u16>], floor: Count) {
  claim usable_of(lit_views.filter(view => not is_clipped(view)), floor)
    == usable_of(lit_views, floor).filter(view => not is_clipped(view))

  if lit_views.last() is some(last) {
    floor_keeps_markers(last, floor)
    clipped_views_are_filtered(lit_views[..lit_views.size - 1], floor)
  }
}

proof fn floor_keeps_markers(view: [u16], floor: Count) {
  claim is_thin(less_floor(view, floor)) == is_thin(view)
  claim is_clipped(less_floor(view, floor)) == is_clipped(view)
}
