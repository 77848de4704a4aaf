// Small made-up inputs that the tests of several modules share.
import ./aircraft { Aircraft, NoiseCurve, ProfilePoint }
import ./curve { Curve, Knot }

pub fn curve_through(pairs: [(F64, F64)]) -> Curve {
  Curve.through(pairs.map(((x, y)) => Knot { x, y })) else panic("a sample's knots are in order")
}

// At thrust 50, its SEL is 90 dB at 100 m, 75 dB at 1 km and 55 dB at 10 km. Each further 10 of
// thrust adds 1 dB. Each point of the profile is a distance, a height, a speed and a thrust.
pub fn jet(profile: [(F64, F64, F64, F64)]) -> Aircraft {
  Aircraft {
    name: "jet",
    profile: profile.map(((distance_m, height_m, speed_kt, thrust)) => {
      ProfilePoint { distance_m, height_m, speed_kt, thrust }
    }),
    noise: [50.0, 100.0].map(thrust => {
      extra = (thrust - 50.0) / 10.0
      sels = [(2.0, 90.0 + extra), (3.0, 75.0 + extra), (4.0, 55.0 + extra)]
      NoiseCurve { thrust, sel_by_log_distance: curve_through(sels) }
    }),
  }
}

pub fn climbing_jet() -> Aircraft {
  jet([(0.0, 0.0, 0.0, 100.0), (2000.0, 0.0, 160.0, 100.0), (22000.0, 2000.0, 240.0, 80.0)])
}
