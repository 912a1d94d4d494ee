// Puts a ray's journey into words.
import ../light/crystal { FaceNumber }
import ../light/spectrum { Wavelength }
import ../light/weather { Cloud }

pub fn journey(cloud: Cloud, route: [FaceNumber]) -> Text {
  require route.size > 0

  if cloud == :rain { return journey_in_drop(route.size) }
  names = route.map(face => face_name(cloud, face))
  if names.size == 1 { return "It glances off {names[0]}, and never goes in." }
  (entry, bounces, exit) = (names[0], names[1..names.size - 1], names[names.size - 1])
  if bounces.is_empty() { return "It enters {entry} and leaves by {exit}." }
  "It enters {entry}, bounces off {bounces.join(", then ")}, and leaves by {exit}."
}

fn journey_in_drop(steps: Int) -> Text {
  match steps {
    1 => "It glances off the drop, and never goes in."
    2 => "It passes through the drop without a bounce."
    3 => "It bounces once inside the drop."
    4 => "It bounces twice inside the drop."
    else => "It bounces {steps - 2} times inside the drop."
  }
}

fn face_name(cloud: Cloud, face: FaceNumber) -> Text {
  match (cloud, face) {
    (:plates, 1) | (:parry, 3) => "the top ({face})"
    (:plates, 2) | (:parry, 6) => "the bottom ({face})"
    (_, 1 | 2) => "end {face}"
    (_, 3..=8) => "side {face}"
    else => "slope {face}"
  }
}

// A cloud and a route, in brief. A drop has just one face, so its routes differ only in length.
pub fn path(cloud: Cloud, route: [FaceNumber]) -> Text {
  way = match (cloud, route.size) {
    (:rain, 1) => "glancing off"
    (:rain, 2) => "no bounce"
    (:rain, steps) => (steps - 2).with_noun("bounce", "bounces")
    else => route.map(face => "{face}").join("-")
  }

  "{cloud.title}, {way}"
}

pub table color_name(wavelength: Wavelength) -> Str {
  400..=439 => "violet"
  440..=494 => "blue"
  495..=564 => "green"
  565..=584 => "yellow"
  585..=609 => "orange"
  else      => "red"
}

pub fn percent(share: F64) -> Text {
  if share < 0.005 { "<1%" } else { "{(share * 100.0).to_fixed(0)}%" }
}

expect journey(:columns, [1]) == "It glances off end 1, and never goes in."
expect journey(:parry, [3, 5]) == "It enters the top (3) and leaves by side 5."
expect journey(:pyramids, [3, 16]) == "It enters side 3 and leaves by slope 16."
expect journey(:rain, [0, 0, 0]) == "It bounces once inside the drop."
expect journey(:rain, [0, 0, 0, 0, 0]) == "It bounces 3 times inside the drop."

expect journey(:plates, [1, 3, 4, 2])
  == "It enters the top (1), bounces off side 3, then side 4, and leaves by the bottom (2)."

expect [0.004, 0.126, 1.0].map(percent) == ["<1%", "13%", "100%"]
expect path(:parry, [3, 4, 5]) == "Parry columns, 3-4-5"

expect [1, 2, 3, 4].map(steps => path(:rain, List.filled(steps, 0)))
  == ["Rain, glancing off", "Rain, no bounce", "Rain, 1 bounce", "Rain, 2 bounces"]
