// Small made-up inputs that the tests of several modules share.
import ./aircraft { Aircraft, NoiseCurve, ProfilePoint }
import ./annoyance { Annoyance }
import ./curve { Curve, Knot }
import ./flight { Point }
import ./reading { Files }
import ./study { HourlyRate, Hours, Neighborhood, Period, Runway, Strip, Study, Track }

pub fn curve_through(pairs: [(F64, F64)]) -> Curve {
  Curve.through(pairs.map(((x, y)) => Knot { x, y })) else panic("a sample's knots are in order")
}

// At thrust 50, its SEL is 90 dB at 100 m, 75 dB at 1 km and 55 dB at 10 km. Each further 10 of
// thrust adds 1 dB. Each point of the profile is a distance, a height, a speed and a thrust.
pub fn jet(profile: [(F64, F64, F64, F64)]) -> Aircraft {
  Aircraft {
    name: "jet",
    profile: profile.map(((distance_m, height_m, speed_kt, thrust)) => {
      ProfilePoint { distance_m, height_m, speed_kt, thrust }
    }),
    noise: [50.0, 100.0].map(thrust => {
      extra = (thrust - 50.0) / 10.0
      sels = [(2.0, 90.0 + extra), (3.0, 75.0 + extra), (4.0, 55.0 + extra)]
      NoiseCurve { thrust, sel_by_log_distance: curve_through(sels) }
    }),
  }
}

pub fn climbing_jet() -> Aircraft {
  jet([(0.0, 0.0, 0.0, 100.0), (2000.0, 0.0, 160.0, 100.0), (22000.0, 2000.0, 240.0, 80.0)])
}

pub fn calm(hours: Hours, penalty_db: F64 = 0.0) -> Period {
  Period { name: "calm", hours, wind_from_deg: 0.0, wind_kt: 0.0, penalty_db }
}

// One strip, with a track straight out to the east and another to the west. A town of 10,000 lies
// under the first, and a village of 100 under the second. The jet flies level at 1 km, so that its
// SEL is 75 dB in both. In one calm day, 90 flights go east and 10 go west.
pub fn town_and_village() -> Study {
  start = Point { x: 0.0, y: 0.0 }
  (east, west) = (Point { x: 1e5, y: 0.0 }, Point { x: -1e5, y: 0.0 })
  Study {
    strips: [Strip { name: "09/27", departures_per_hour: 10 }],
    runways: [
      Runway { name: "09", strip: 0, start, heading_deg: 90.0, max_tailwind_kt: 5.0 },
      Runway { name: "27", strip: 0, start, heading_deg: 270.0, max_tailwind_kt: 5.0 },
    ],
    tracks: [
      Track { name: "east", runway: 0, route: [start, east] },
      Track { name: "west", runway: 1, route: [start, west] },
    ],
    fleet: [jet([(0.0, 1000.0, 160.0, 50.0), (1000.0, 1000.0, 160.0, 50.0)])],
    periods: [calm(24)],
    neighborhoods: [
      Neighborhood { name: "Town", place: east, population: 10_000 },
      Neighborhood { name: "Village", place: west, population: 100 },
    ],
    annoyance: Annoyance { percent_by_level: curve_through([(0.0, 0.0), (100.0, 100.0)]) },
    today: [[[90, 10]]],
  }
}

// `town_and_village` over ten hours, with a strip for each runway.
pub fn on_two_strips(east_per_hour: HourlyRate, west_per_hour: HourlyRate) -> Study {
  var study = Study { ..town_and_village(), periods: [calm(10)] }
  study.strips = [east_per_hour, west_per_hour].map(rate => {
    Strip { name: "strip", departures_per_hour: rate }
  })

  study.runways[1] = Runway { ..study.runways[1], strip: 1 }
  study
}

// Nearly the study of `town_and_village`, as files, and with the places 20 km from the runway.
pub fn town_and_village_files() -> Files {
  Files {
    runways: "runway,strip,x_m,y_m,heading_deg,max_tailwind_kt,departures_per_hour\n"
      + "09,09/27,0,0,90,5,10\n27,09/27,0,0,270,5,10\n",
    tracks: "track,runway,x_m,y_m\neast,09,3000,0\nwest,27,-3000,0\n",
    profiles: "aircraft,distance_m,height_m,speed_kt,thrust\njet,0,1000,160,50\njet,1000,1000,160,50\n",
    noise: "aircraft,thrust,distance_m,sel_db\njet,50,100,90\njet,50,1000,75\njet,50,10000,55\n",
    neighborhoods: "neighborhood,x_m,y_m,population\nTown,20000,0,10000\nVillage,-20000,0,100\n",
    periods: "period,hours,wind_from_deg,wind_kt,penalty_db\ncalm,24,0,0,0\n",
    traffic: "period,aircraft,track,flights\ncalm,jet,east,90\ncalm,jet,west,10\n",
    annoyance: "level_db,percent_annoyed\n0,0\n100,100\n",
  }
}

// Two strips with room for 60 departures each. 09 and 27 start at opposite ends of one, and 18, on
// the other, takes 40 of the 90 flights over the only large town.
pub fn three_runway_files() -> Files {
  Files {
    runways: "runway,strip,x_m,y_m,heading_deg,max_tailwind_kt,departures_per_hour\n"
      + "09,09/27,-1500,0,90,5,6\n27,09/27,1500,0,270,5,6\n18,18/36,0,-500,180,5,6\n",
    tracks: "track,runway,x_m,y_m\neast,09,5000,0\nwest,27,-5000,0\nsouth,18,0,-5000\n",
    profiles: "aircraft,distance_m,height_m,speed_kt,thrust\n"
      + "jet,0,0,0,100\njet,1800,0,155,100\njet,5000,470,170,85\njet,30000,2900,280,80\n",
    noise: "aircraft,thrust,distance_m,sel_db\n"
      + "jet,70,60,100\njet,70,1200,77.5\njet,70,7600,55\n"
      + "jet,100,60,106\njet,100,1200,83.5\njet,100,7600,61\n",
    neighborhoods: "neighborhood,x_m,y_m,population\n"
      + "Southtown,0,-6000,20000\nEastfield,7000,0,300\nWestgate,-7000,0,100\n",
    periods: "period,hours,wind_from_deg,wind_kt,penalty_db\ncalm,10,0,0,0\n",
    traffic: "period,aircraft,track,flights\n"
      + "calm,jet,east,25\ncalm,jet,west,25\ncalm,jet,south,40\n",
    annoyance: "level_db,percent_annoyed\n40,0\n70,60\n",
  }
}

// The three runways, with most people to the east, a heavy type beside the jet, and two bans.
pub fn banned_files() -> Files {
  var files = three_runway_files()
  files.profiles += "heavy,0,0,0,100\nheavy,1800,0,155,100\n"
    + "heavy,5000,376,170,85\nheavy,30000,2320,280,80\n"
  files.noise += "heavy,70,60,105\nheavy,70,1200,82.5\nheavy,70,7600,60\n"
    + "heavy,100,60,111\nheavy,100,1200,88.5\nheavy,100,7600,66\n"
  Files {
    ..files,
    neighborhoods: three_places(20_000, 100, 900),
    periods: "period,hours,wind_from_deg,wind_kt,penalty_db\nday,4,0,0,0\nnight,2,0,0,10\n",
    traffic: "period,aircraft,track,flights\nday,jet,east,2\nday,jet,south,12\n"
      + "day,heavy,east,3\nday,heavy,west,1\nday,heavy,south,0\n"
      + "night,jet,east,2\nnight,jet,west,1\n",
    bans: "period,aircraft,runway,track\n,heavy,18,\nnight,,,south\n",
  }
}

// The three runways, with most people to the east, and three exits.
pub fn exit_files() -> Files {
  Files {
    ..three_runway_files(),
    neighborhoods: three_places(20_000, 1500, 100),
    exits: "exit,track\nPORT,east\nLAKE,east\nLAKE,south\nLAKE,west\nHILL,south\nHILL,west\n",
    traffic: "period,aircraft,exit,track,flights\ncalm,jet,PORT,east,12\ncalm,jet,LAKE,east,14\n"
      + "calm,jet,HILL,south,15\ncalm,jet,HILL,west,20\ncalm,jet,PORT,west,0\n",
  }
}

// Returns a neighborhoods.csv with these populations under the three runways' tracks.
pub fn three_places(east: Int, south: Int, west: Int) -> Text {
  "neighborhood,x_m,y_m,population\n"
    + "Eastfield,7000,0,{east}\nSouthtown,0,-6000,{south}\nWestgate,-7000,0,{west}\n"
}
