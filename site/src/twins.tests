// Generated logs whose setups and shots are often identical.
import ./marker_shots { MarkerShot }
import ./project { Project }

// With so few names and readings, most logs have twins.
pub type DayName = a | b
pub data Aim { is_north: Bool, is_long: Bool, is_unticked: Bool }
pub data NamedDay { name: DayName, aims: List<Aim> }

pub fn log_of(days: [NamedDay]) -> Text {
  days
    .flat_map(
      day => ["SETUP {day.name.name}"] + day.aims.map(aim => {
        "{if aim.is_north { "N" } else { "E" }} 0 90 {if aim.is_long { 3.08 } else { 3.0 }}"
      })
    )
    .join("\n")
}

pub fn marker_shots_in(project: Project) -> List<MarkerShot> {
  project.outcomes().flat_map(outcome => outcome.check.shots)
}
