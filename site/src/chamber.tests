// A chamber that's simple enough to work out by hand. The instrument stands at east 2, north 2 and
// height 1, with its zero facing east.
import ./markers

pub const wall_markers = "N 2 5 1\nE 5 2 1\nS 2 -1 1\nW -1 2 1\n"

// A list whose one marker is named as a heading could be.
pub const one_station = markers.read("STN 4,2,5,1")

pub const good_shots = "E 0 90 3\nS 90 90 3\nW 180 90 3\n"

// It's 80 mm too long. A fit to all four moves the station 20 mm south, which leaves this shot
// 60 mm out and the others 20 mm.
pub const bad_shot = "N 270 90 3.08\n"

// Markers whose spread is only half a meter. F1 is 1.500 m from B, and F2 is 1.502 m.
pub const close_markers = "A 0 3 1\nB 0.5 3 1\nC 0.5 3 2\n"
pub const close_shots = "SETUP A\nA 0 90 1\nB 26.56505 90 1.11803\nC 26.56505 48.18969 1.5\n"
pub const far_finds = "F1 135 90 0.70711 1.25\nF2 135 90 0.71 1.25\n"

// A bone from east 2.8, north 1.4 and height -0.15, in C2, down to 3.12, 1.16 and -0.45, in D2.
pub const femur = "F1(1) 36.8699 90 1 1.15 femur\nF1(2) 36.8699 90 1.4 1.45\n"

// F3 is vertical and 51 mm long. F4 is 19 mm long, which is too short to have a direction.
pub const upright = "F3(1) 36.8699 90 2 1.21\nF3(2) 36.8699 90 2 1.261\n"
pub const tiny = "F4(1) 36.8699 90 2 1.21\nF4(2) 36.8699 90 2 1.229\n"

// Three points of F5, out of order, with another find and a closing shot among them.
pub const skull = "F5(3) 306.8699 90 1 1.25 jaw\nF6 30 120 2.5\nf5(1) 323.1301 90 0.5 1.25 skull\nN 270 90 3\nF5(02) 323.1301 90 1 1.28 skull\n"

// T1 is a new bolt at east 6, north 5 and height 1. The passage can see only two of the old
// markers.
pub const main_chamber = "SETUP A\n{good_shots}T1 323.1301 90 5\nF1 30 120 2.5\nN 270 90 3\n"
pub const passage = "SETUP B\nN 270 90 3\nE 180 90 3\nT1 90 90 1\nF2 216.8699 90 2 1.25\n"

// T2 is just within reach and T3 just beyond it. T4 lands on N.
pub const other_bolts =
  "T2 0 90 21 -0.25\nT3 0 90 21.001\nT4 270 90 3.01\nT5(1) 0 90 4\nT6(1) 0 90 4\nT6(2) 0 90 4.2\n"

// Each day has a setup of its own, which releases 80 finds.
pub fn season_log(days: Size) -> Text {
  var log = ""
  for day in 0..days {
    log.add("SETUP S{day}\n{good_shots}")
    for find in 0..80 {
      log.add("F{day}-{find} {day * 6} 90 1.{find} 1.{find} bone\n")
    }
  }

  log
}
