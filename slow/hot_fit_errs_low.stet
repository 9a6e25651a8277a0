// Checks that fits still err low when one lit view is near full scale. A clipped view pulls a gain
// down, so leaving it out raises the fit.
import random
import ../test/fit_errs_low { Setup, any_setup, check_setups }

// The added view may have no saturated samples, or hardly any others.
fn any_hot_setup(edit rng: random.Rng) -> Setup {
  var setup = any_setup(edit rng)
  full_scale = F64(setup.detector.max_count) - setup.detector.dark_level
  setup.signals.push(full_scale + (6.0 * rng.float() - 3.5) * setup.detector.sigma(full_scale))
  setup
}

fn main() { check_setups(1000, any_hot_setup) }
