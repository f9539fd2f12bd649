// How closely the designer wants a font to be reviewed.
import json { Json }
import ./letters { Adjustment }

// Both are in font units.
pub type Tolerance = Int where 0 <= it <= 1_000
pub type ProbeThreshold = Int where 0 <= it <= 1_000

pub data Settings { tolerance: Tolerance = 0, probe_threshold: ProbeThreshold = 0 }
pub Settings is Json

pub fn agree(a: Adjustment, b: Adjustment, tolerance: Tolerance) -> Bool {
  claim result == (a - b <= tolerance and b - a <= tolerance)

  (a - b).abs() <= tolerance
}
