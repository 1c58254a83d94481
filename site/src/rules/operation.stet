// Every operation that any shirt can need, in the order of the operation bulletin. That order keeps
// work for the same machine together, so that neighbors can share a station.
import json { Json }
import ./machine { Machine }
import ./style { Detail, Style }

pub type Seconds = Int where 1 <= it <= 600, "Enter a whole number from 1 to 600."

pub table Part  | label: Str {
  collar        | "Collar"
  front         | "Front"
  cuffs         | "Cuffs"
  sleeves       | "Sleeves"
  first_pocket  | "Pocket"
  second_pocket | "Second pocket"
  yoke          | "Yoke"
  seams         | "Seams"
  hem           | "Hem"
  finishing     | "Finishing"
}

// The times are plausible standard times for one shirt, and a factory can replace them with its
// own.
pub table Operation | label: Str | part: Part | detail: Detail | machine: Machine
    | seconds: Seconds {
  fuse_collar        | "Fuse collar"                | :collar        | :collar_leaf             | :fusing        | 12
  fuse_band          | "Fuse collar band"           | :collar        | :collar_band             | :fusing        | 10
  fuse_cuffs         | "Fuse cuffs"                 | :cuffs         | :long_sleeves            | :fusing        | 14
  fuse_placket       | "Fuse front placket"         | :front         | :front(:placket)         | :fusing        | 10

  run_collar         | "Runstitch collar"           | :collar        | :collar_leaf             | :lockstitch    | 32
  hem_band           | "Hem collar band"            | :collar        | :collar_band             | :lockstitch    | 16
  hem_cuffs          | "Hem cuffs"                  | :cuffs         | :long_sleeves            | :lockstitch    | 24
  run_cuffs          | "Runstitch cuffs"            | :cuffs         | :long_sleeves            | :lockstitch    | 38
  run_turnbacks      | "Runstitch cuff turnbacks"   | :cuffs         | :cuffs(:french)          | :lockstitch    | 42
  pleat_pocket       | "Pleat pocket"               | :first_pocket  | :first_shaped(:pleated)  | :lockstitch    | 20
  hem_pocket         | "Hem pocket"                 | :first_pocket  | :first_pocket            | :lockstitch    | 12
  run_flap           | "Runstitch flap"             | :first_pocket  | :first_shaped(:flap)     | :lockstitch    | 22
  pleat_pocket_2     | "Pleat second pocket"        | :second_pocket | :second_shaped(:pleated) | :lockstitch    | 20
  hem_pocket_2       | "Hem second pocket"          | :second_pocket | :second_pocket           | :lockstitch    | 12
  run_flap_2         | "Runstitch second flap"      | :second_pocket | :second_shaped(:flap)    | :lockstitch    | 22

  turn_collar        | "Turn and press collar"      | :collar        | :collar_leaf             | :iron          | 24
  turn_cuffs         | "Turn and press cuffs"       | :cuffs         | :long_sleeves            | :iron          | 26
  crease_vents       | "Crease sleeve plackets"     | :sleeves       | :long_sleeves            | :iron          | 22
  crease_pocket      | "Crease pocket"              | :first_pocket  | :first_pocket            | :iron          | 20
  turn_flap          | "Turn and press flap"        | :first_pocket  | :first_shaped(:flap)     | :iron          | 14
  crease_pocket_2    | "Crease second pocket"       | :second_pocket | :second_pocket           | :iron          | 20
  turn_flap_2        | "Turn and press second flap" | :second_pocket | :second_shaped(:flap)    | :iron          | 14
  crease_fly         | "Crease fly"                 | :front         | :front(:concealed)       | :iron          | 30

  hole_fly           | "Buttonhole fly"             | :front         | :front(:concealed)       | :buttonhole    | 38

  topstitch_collar   | "Topstitch collar"           | :collar        | :collar_leaf             | :lockstitch    | 26
  join_band          | "Join collar to band"        | :collar        | :leaf_and_band           | :lockstitch    | 44
  run_band           | "Runstitch and turn band"    | :collar        | :collar(:band)           | :lockstitch    | 34
  topstitch_band     | "Topstitch band"             | :collar        | :collar_band             | :lockstitch    | 22
  topstitch_cuffs    | "Topstitch cuffs"            | :cuffs         | :long_sleeves            | :lockstitch    | 32
  set_vents          | "Set sleeve plackets"        | :sleeves       | :long_sleeves            | :lockstitch    | 62
  hem_sleeves        | "Hem short sleeves"          | :cuffs         | :cuffs(:short_sleeve)    | :lockstitch    | 40
  hem_button_stand   | "Hem button stand"           | :front         | :always                  | :lockstitch    | 22
  fold_front         | "Fold and hem front edge"    | :front         | :front(:plain)           | :lockstitch    | 20
  close_fly          | "Fold and stitch fly"        | :front         | :front(:concealed)       | :lockstitch    | 54
  set_placket        | "Set front placket"          | :front         | :front(:placket)         | :placket       | 26

  mark_pocket        | "Mark pocket"                | :first_pocket  | :first_pocket            | :hand          | 14
  mark_pocket_2      | "Level second pocket"        | :second_pocket | :second_pocket           | :hand          | 18
  set_pocket         | "Set pocket"                 | :first_pocket  | :first_pocket            | :pocket_setter | 18
  set_pocket_2       | "Set second pocket"          | :second_pocket | :second_pocket           | :pocket_setter | 18
  set_flap           | "Set flap"                   | :first_pocket  | :first_shaped(:flap)     | :lockstitch    | 30
  set_flap_2         | "Set second flap"            | :second_pocket | :second_shaped(:flap)    | :lockstitch    | 30

  sew_label          | "Sew label to yoke"          | :yoke          | :always                  | :lockstitch    | 18
  set_yoke           | "Join yoke to back"          | :yoke          | :always                  | :lockstitch    | 34
  join_shoulders     | "Join shoulders"             | :yoke          | :always                  | :lockstitch    | 36
  topstitch_yoke     | "Topstitch yoke"             | :yoke          | :always                  | :lockstitch    | 30

  lap_sleeves        | "Set sleeves, lapped"        | :seams         | :seams(:felled)          | :lockstitch    | 62
  french_sleeves     | "Set sleeves, two passes"    | :seams         | :seams(:french)          | :lockstitch    | 118
  overlock_sleeves   | "Overlock sleeves in"        | :seams         | :overlocking             | :overlock      | 44
  topstitch_armholes | "Topstitch armholes"         | :seams         | :armhole_stitching       | :lockstitch    | 46
  overlock_sides     | "Overlock side seams"        | :seams         | :overlocking             | :overlock      | 42
  fell_sides         | "Fell side seams"            | :seams         | :seams(:felled)          | :feed_off_arm  | 50
  run_sides          | "Sew sides, first pass"      | :seams         | :seams(:french)          | :lockstitch    | 46
  press_sides        | "Trim and press sides"       | :seams         | :seams(:french)          | :iron          | 32
  enclose_sides      | "Sew sides, second pass"     | :seams         | :seams(:french)          | :lockstitch    | 52
  topstitch_sides    | "Topstitch side seams"       | :seams         | :seams(:topstitched)     | :lockstitch    | 56

  set_collar         | "Set collar"                 | :collar        | :always                  | :lockstitch    | 38
  face_lapels        | "Face lapels"                | :collar        | :collar(:camp)           | :lockstitch    | 40
  close_collar       | "Close collar"               | :collar        | :always                  | :lockstitch    | 44
  set_cuffs          | "Set cuffs"                  | :cuffs         | :long_sleeves            | :lockstitch    | 56
  hem_bottom         | "Hem bottom"                 | :hem           | :always                  | :lockstitch    | 48

  hole_front         | "Buttonhole front"           | :front         | :open_front              | :buttonhole    | 34
  hole_band          | "Buttonhole band"            | :collar        | :collar_band             | :buttonhole    | 6
  hole_points        | "Buttonhole collar points"   | :collar        | :collar(:button_down)    | :buttonhole    | 12
  hole_cuffs         | "Buttonhole cuffs"           | :cuffs         | :buttoned_cuffs          | :buttonhole    | 14
  hole_cuffs_2       | "Add second cuff holes"      | :cuffs         | :cuffs(:two_button)      | :buttonhole    | 10
  hole_links         | "Buttonhole for cufflinks"   | :cuffs         | :cuffs(:french)          | :buttonhole    | 44
  hole_flap          | "Buttonhole flap"            | :first_pocket  | :first_shaped(:flap)     | :buttonhole    | 7
  hole_flap_2        | "Buttonhole second flap"     | :second_pocket | :second_shaped(:flap)    | :buttonhole    | 7

  mark_buttons       | "Mark buttons"               | :front         | :always                  | :hand          | 20
  button_front       | "Sew front buttons"          | :front         | :always                  | :button        | 34
  button_points      | "Sew collar point buttons"   | :collar        | :collar(:button_down)    | :button        | 14
  button_cuffs       | "Sew cuff buttons"           | :cuffs         | :buttoned_cuffs          | :button        | 12
  button_cuffs_2     | "Add second cuff buttons"    | :cuffs         | :cuffs(:two_button)      | :button        | 10
  button_flap        | "Sew flap button"            | :first_pocket  | :first_shaped(:flap)     | :button        | 7
  button_flap_2      | "Sew second flap button"     | :second_pocket | :second_shaped(:flap)    | :button        | 7

  trim               | "Trim threads"               | :finishing     | :always                  | :hand          | 40
  inspect            | "Inspect"                    | :finishing     | :always                  | :hand          | 45
}

pub Operation is Json

// A lockstitch machine can do the work of these special machines, but takes longer.
pub table lockstitch_seconds(operation: Operation) -> Seconds? {
  :set_placket                 => 56
  :set_pocket or :set_pocket_2 => 44
  :fell_sides                  => 108
  else                         => none
}

// Returns none if the machine can't do this operation.
pub fn Operation.seconds_on(self, machine: Machine) -> Seconds? {
  if machine == @machine { return @seconds }
  if machine == :lockstitch { lockstitch_seconds(self) } else { none }
}

pub fn operations_for(style: Style) -> List<Operation> {
  Operation.all.filter(operation => style.has(operation.detail))
}
