// All that the noise office supplies. Its parts refer to each other by their places in these lists.
import ./aircraft { Aircraft }
import ./annoyance { Annoyance }
import ./flight { Point, Route }

pub data Study {
  strips: List<Strip>,
  runways: List<Runway>,
  tracks: List<Track>,
  fleet: List<Aircraft>,
  periods: List<Period>,
  neighborhoods: List<Neighborhood>,
  annoyance: Annoyance,
  today: Allocation,
  exits: List<Exit> = [],  // empty if there's no exits.csv
  bans: List<Ban> = [],
  has_bans_file: Bool = false,  // which may have no rows
}
  where every runway in runways { runway.strip < strips.size },
    every track in tracks { track.runway < runways.size },
    has_shape(today, periods.size, fleet.size, tracks.size),
    every exit in exits { has_shape(exit.today, periods.size, fleet.size, tracks.size) }

fn has_shape(allocation: Allocation, periods: Size, types: Size, tracks: Size) -> Bool {
  allocation.size == periods and allocation.all(by_aircraft => {
    by_aircraft.size == types and by_aircraft.all(by_track => by_track.size == tracks)
  })
}

// Hours and rates are exact, so that a capacity is never a flight short through rounding.
pub type Amount = Decimal(4)
pub type Hours = Amount where 0 < it <= 1_000_000
pub type HourlyRate = Amount where 0 <= it <= 1000

// A strip of pavement. The runways that use it, one for each direction, share its capacity.
pub data Strip { name: Text, departures_per_hour: HourlyRate }

pub data Runway { name: Text, strip: Size, start: Point, heading_deg: F64, max_tailwind_kt: F64 }
pub data Track { name: Text, runway: Size, route: Route }

// One time of day in one wind. `hours` is how much of the study's time is spent that way.
pub data Period { name: Text, hours: Hours, wind_from_deg: F64, wind_kt: F64, penalty_db: F64 }

pub data Neighborhood { name: Text, place: Point, population: Int }

// Where flights leave the airspace, the tracks that serve it, and its part of today's traffic.
pub data Exit { name: Text, tracks: List<Size>, today: Allocation }

// Forbids every flight that matches all the parts that it has.
pub data Ban { period: Size?, aircraft: Size?, runway: Size?, track: Size? }

// The number of departures, by period, then aircraft type, then track.
pub type Allocation = List<List<List<Int>>>

pub fn Study.strip_of(self, track: Size) -> Size { @runways[@tracks[track].runway].strip }

pub fn Study.hours(self) -> Amount { @periods.sum(period => period.hours) }

// Returns how many departures fit in the period.
pub fn Strip.capacity(self, period: Period) -> Int {
  // It's the largest whole number that isn't above the rate times the hours. Each of those counts
  // in ten-thousandths.
  claim result * 100_000_000 <= @departures_per_hour.units * period.hours.units
  claim (result + 1) * 100_000_000 > @departures_per_hour.units * period.hours.units

  @departures_per_hour.units * period.hours.units / 100_000_000
}

// Returns whether the two are opposite directions of one strip, going by where they are and not by
// any name. A runway that's exactly at a limit counts, even if it was rounded past it.
pub fn Runway.faces(self, other: Runway) -> Bool {
  ((@heading_deg - other.heading_deg).abs() - 180.0).abs() <= 20.0 + 1e-9
    and @leads_to(other.start)
    and other.leads_to(@start)
}

// Far from the origin, rounding can move a point by some hundredths of this.
const rounding_m = 1e-6

// Returns whether the point is ahead of the start, and at most 60 m to the side of the centerline.
fn Runway.leads_to(self, point: Point) -> Bool {
  (east, north, angle) = (point.x - @start.x, point.y - @start.y, @heading_deg.to_radians())
  ahead = east * angle.sin() + north * angle.cos()
  aside = east * angle.cos() - north * angle.sin()
  ahead > rounding_m and aside.abs() <= 60.0 + rounding_m
}

pub spec fn facing_runways_share_strips(runways: [Runway]) -> Bool {
  every i, later in runways {
    every j, earlier in runways {
      if j < i and earlier.faces(later) { earlier.strip == later.strip }
    }
  }
}

// A headwind is negative.
pub fn Runway.tailwind_kt(self, period: Period) -> F64 {
  -period.wind_kt * (period.wind_from_deg - @heading_deg).to_radians().cos()
}

// A tailwind that's exactly at the limit is allowed, even if the cosine was rounded up.
pub fn Runway.is_open(self, period: Period) -> Bool {
  @tailwind_kt(period) <= @max_tailwind_kt + 1e-9
}

pub fn Study.is_track_open(self, period: Size, track: Size) -> Bool {
  @runways[@tracks[track].runway].is_open(@periods[period])
}

pub fn Ban.forbids(self, period: Size, aircraft: Size, runway: Size, track: Size) -> Bool {
  (@period else period) == period
    and (@aircraft else aircraft) == aircraft
    and (@runway else runway) == runway
    and (@track else track) == track
}

pub fn Study.is_banned(self, period: Size, aircraft: Size, track: Size) -> Bool {
  runway = @tracks[track].runway
  @bans.any(ban => ban.forbids(period, aircraft, runway, track))
}

pub fn to_float(amount: Amount) -> F64 { F64(amount.units) / 10_000.0 }
