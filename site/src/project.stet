// Everything that the archaeologist has entered. All else is worked out from it.
import json { Json }
import ./angles { AngleUnit }
import ./checks { Limits, ShotId }
import ./field_log
import ./grid { Grid }
import ./markers
import ./survey { Survey }

pub data Project {
  markers: Text = "",
  log: Text = "",
  angle_unit: AngleUnit = :degrees,
  limits: Limits = Limits {},
  grid: Grid = Grid {},
  excluded: List<ShotId> = [],
}

pub Project is Json

pub fn Project.survey(self) -> Survey {
  claim field_log.have_distinct_ids(result.setups)

  wall_markers = markers.read(@markers)
  setups = field_log.read(@log, @angle_unit, wall_markers)
  Survey { setups, markers: wall_markers, limits: @limits, grid: @grid }
}
