// The choices that a merchandiser makes, and the details that they give a shirt.
import json { Json }

pub table Collar | label: Str {
  band           | "Band"
  camp           | "Camp"
  classic        | "Classic"
  button_down    | "Button-down"
}

pub table Front | label: Str {
  plain         | "Plain"
  placket       | "Box placket"
  concealed     | "Concealed"
}

pub table Cuffs | label: Str {
  short_sleeve  | "Short sleeve"
  barrel        | "Barrel"
  two_button    | "Two-button"
  french        | "French"
}

pub table Pockets | label: Str {
  zero            | "None"
  one             | "One"
  two             | "Two"
}

pub table PocketShape | label: Str {
  patch               | "Patch"
  pleated             | "Pleated"
  flap                | "Flap"
}

pub table Seams | label: Str {
  overlocked    | "Overlocked"
  topstitched   | "Topstitched"
  felled        | "Flat-felled"
  french        | "French"
}

pub data Style {
  collar: Collar = :classic,
  front: Front = :placket,
  cuffs: Cuffs = :barrel,
  pockets: Pockets = :one,
  pocket_shape: PocketShape = :patch,
  seams: Seams = :felled,
}

pub Style is Json

// A shirt with no pockets is the same shirt, whichever shape of pocket was last chosen.
pub fn Style.as_sewn(self) -> Style {
  claim every detail: Detail { result.has(detail) == @has(detail) }

  if @pockets == :zero { Style { ..self, pocket_shape: :patch } } else { self }
}

// A detail is something that a shirt has or lacks. Each operation is called for by one detail.
pub type Detail =
  | always
  | collar_leaf
  | collar_band
  | leaf_and_band
  | collar(Collar)
  | front(Front)
  | open_front
  | long_sleeves
  | buttoned_cuffs
  | cuffs(Cuffs)
  | first_pocket
  | second_pocket
  | first_shaped(PocketShape)
  | second_shaped(PocketShape)
  | overlocking
  | armhole_stitching
  | seams(Seams)

pub fn Style.has(self, detail: Detail) -> Bool {
  match detail {
    :always => true
    :collar_leaf => @collar != :band
    :collar_band => @collar != :camp
    :leaf_and_band => @collar is :classic | :button_down
    :collar(collar) => @collar == collar
    :front(front) => @front == front
    :open_front => @front != :concealed
    :long_sleeves => @cuffs != :short_sleeve
    :buttoned_cuffs => @cuffs is :barrel | :two_button
    :cuffs(cuffs) => @cuffs == cuffs
    :first_pocket => @pockets != :zero
    :second_pocket => @pockets == :two
    :first_shaped(shape) => @pockets != :zero and @pocket_shape == shape
    :second_shaped(shape) => @pockets == :two and @pocket_shape == shape
    :overlocking => @seams is :overlocked | :topstitched
    :armhole_stitching => @seams is :topstitched | :felled
    :seams(seams) => @seams == seams
  }
}
