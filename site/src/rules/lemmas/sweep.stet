part of sweep

proof fn a_short_swing_skips_nothing(earlier: Sweep, later: Sweep) {
  require earlier.aim <= later.aim <= earlier.aim + beam_spread
  claim later.skips_nothing_since(earlier)

  prove every ray: Ray {
    if ray.east > 0 and later.has_reached(ray) and not earlier.has_reached(ray) {
      later.lights(ray)
    }
  } by {
    passed_rays_are_lit(earlier.aim, later.aim, ray)
  }
}

proof fn passed_rays_are_lit(from: Bearing, to: Bearing, ray: Ray) {
  require from <= to <= from + beam_spread
  claim if ray.east > 0 and turn_from(from, ray) > 0 and turn_from(to, ray) <= 0 {
    turn_from(to - beam_spread, ray) >= 0 and turn_from(to + beam_spread, ray) <= 0
  }
}
