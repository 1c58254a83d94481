// The kinds of machine on a sewing floor. An iron and a table count too, since a helper needs one.
import json { Json }

pub table Machine | label: Str         | code: Str | noun: Str {
  lockstitch      | "Lockstitch"       | "SN"      | "lockstitch machine"
  overlock        | "Overlock"         | "OL"      | "overlock machine"
  feed_off_arm    | "Feed-off-the-arm" | "FA"      | "feed-off-the-arm machine"
  placket         | "Placket machine"  | "PM"      | "placket machine"
  pocket_setter   | "Pocket setter"    | "PS"      | "pocket setter"
  buttonhole      | "Buttonhole"       | "BH"      | "buttonhole machine"
  button          | "Button sewer"     | "BS"      | "button sewer"
  fusing          | "Fusing press"     | "FP"      | "fusing machine"
  iron            | "Iron"             | "IR"      | "iron"
  hand            | "Work table"       | "WT"      | "work table"
}

pub Machine is Json
