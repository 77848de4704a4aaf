// The user's annoyance curve, which turns a level into the share of people who are highly annoyed.
import ./curve { Curve }

pub data Annoyance { percent_by_level: Curve }

// Returns a share from 0 to 1. The curve keeps its slope beyond its last point, until everyone is
// annoyed. If it went flat there, more noise over the loudest places would seem to cost nothing.
pub fn Annoyance.share_at(self, level_db: F64) -> F64 {
  @percent_by_level.at(level_db).clamp(0.0, 100.0) / 100.0
}
