// How temperatures are spaced between two rungs. `scale` is the scale of the energies, or zero if
// that's unknown. It only matters if the hotter rung is infinite.

// Returns the temperature that's this fraction of the way from `cold` to `hot`.
pub inline fn between(cold: F64, hot: F64, fraction: F64, scale: F64) -> F64 {
  if hot.is_finite() {
    in_logarithm(cold, hot, fraction)
  } else {
    to_infinity(cold, scale, fraction)
  }
}

// How far apart two rungs are, in the units that `between` divides evenly.
pub fn width(cold: F64, hot: F64, scale: F64) -> F64 {
  if hot.is_finite() { log_ratio(cold, hot) } else { log_ratio(cold, max(cold, scale)) + 1.0 }
}

// Rejections depend mostly on the ratio of two temperatures, so this interpolates in the logarithm.
fn in_logarithm(cold: F64, hot: F64, fraction: F64) -> F64 {
  // `hot / cold` could overflow. Unlike `fraction`, `1.0 - rest` adds up with `rest` to exactly 1.
  rest = 1.0 - fraction
  cold.pow(rest) * hot.pow(1.0 - rest)
}

// There's no ratio to an infinite temperature. But ratios only matter up to the scale of the
// energies, so this interpolates in the logarithm as far as that, and in the inverse from there on.
// The second part counts as one unit of the logarithm, which makes the two meet without a kink.
fn to_infinity(cold: F64, scale: F64, fraction: F64) -> F64 {
  rest = 1.0 - fraction
  log_width = log_ratio(cold, max(cold, scale))
  width = log_width + 1.0
  if fraction * width < log_width {
    return in_logarithm(cold, scale, fraction * width / log_width)
  }

  max(cold, scale) / (rest * width)
}

fn log_ratio(cold: F64, hot: F64) -> F64 {
  // The ratio of distant temperatures can overflow, and close ones can have equal logarithms.
  ratio = hot / cold
  if ratio.is_finite() { ratio.ln() } else { hot.ln() - cold.ln() }
}
