// Adds up the sound of all the flights, to give a level at each place.
import parallel
import ./flight { Flight, Point, decibels_of, energy_of }
import ./study { Allocation, Study, to_float }

// The energy that one flight leaves at each of some places, by aircraft type, track and place.
pub type Exposure { footprints: List<List<List<F64>>>, weights: List<F64>, place_count: Size }

pub fn Exposure.at(study: Study, places: [Point]) -> Exposure {
  footprints = study.fleet.map(aircraft => parallel.map(study.tracks, track => {
    flight = Flight(aircraft, track.route)
    places.map(place => flight.energy_at(place))
  }))

  seconds = to_float(study.hours()) * 3600.0
  weights = study.periods.map(period => energy_of(period.penalty_db) / seconds)
  Exposure { footprints, weights, place_count: places.size }
}

pub fn Exposure.of_neighborhoods(study: Study) -> Exposure {
  claim result.place_count == study.neighborhoods.size
  claim result.footprints.size == study.fleet.size and every a, by_track in result.footprints {
    by_track.size == study.tracks.size and every t, footprint in by_track {
      footprint.size == study.neighborhoods.size and every n, energy in footprint {
        identical(
          energy,
          Flight(study.fleet[a], study.tracks[t].route).energy_at(study.neighborhoods[n].place),
        )
      }
    }
  }

  Exposure.at(study, study.neighborhoods.map(neighborhood => neighborhood.place))
}

pub fn Exposure.footprint(self, aircraft: Size, track: Size) -> [F64] {
  @footprints[aircraft][track]
}

// Returns what a footprint is multiplied by, to add a flight in this period to the average.
pub fn Exposure.weight(self, period: Size) -> F64 { @weights[period] }

// Returns the energy at each place, with penalties, as an average over the study's whole time.
pub fn Exposure.energies(self, allocation: Allocation) -> List<F64> {
  var energies = List.filled(@place_count, 0.0)
  for aircraft, by_track in @footprints {
    for track, footprint in by_track {
      var weight = 0.0
      for period, flights in allocation {
        weight += @weights[period] * F64(flights[aircraft][track])
      }

      if weight == 0.0 { continue }
      for place, energy in footprint { energies[place] += weight * energy }
    }
  }

  energies
}

// Returns the level at each place in dB.
pub fn Exposure.levels(self, allocation: Allocation) -> List<F64> {
  @energies(allocation).map(energy => decibels_of(energy))
}

// Returns how many people are highly annoyed, given each neighborhood's level.
pub fn burden(study: Study, levels: [F64]) -> F64 {
  var people = 0.0
  for i, neighborhood in study.neighborhoods {
    people += F64(neighborhood.population) * study.annoyance.share_at(levels[i])
  }

  people
}
