// How a tailor would make each shirt, written out by choice. It's a second account of the tables in
// operation.stet and precedence.stet, so it mustn't use them, or a style's details.
import ./operation { Operation }
import ./style { Collar, Cuffs, Front, PocketShape, Seams, Style }

// Operations that have to be done in this order. Sequences meet where they share one.
pub type Sequence = List<Operation>

pub fn sequences(style: Style) -> List<Sequence> {
  (edge, seams) = (front_edge(style.front), seam_work(style.seams))
  var all: List<Sequence> = [
    [:sew_label, :set_yoke, :join_shoulders, :topstitch_yoke, :set_collar],
    [:hem_button_stand, :join_shoulders],
    edge + [:join_shoulders],
    [Operation.topstitch_yoke] + seams + [:hem_bottom, :mark_buttons],
    [:mark_buttons, :button_front, :trim, :inspect],
  ]
  all.append(collar_work(style.collar))
  all.append(sleeve_work(style.cuffs, seams))

  // A concealed front has its holes made before the fly is closed.
  if style.front != :concealed {
    all.append([[:close_collar, :hole_front], [:hem_bottom, :hole_front, :mark_buttons]])
  }

  // A pocket is measured from the finished edge, and the second is leveled with the first.
  if style.pockets != :zero {
    all.push(edge + [:mark_pocket, :set_pocket, :join_shoulders])
    all.append(first_pocket_work(style.pocket_shape))
  }

  if style.pockets == :two {
    all.push([:mark_pocket, :mark_pocket_2, :set_pocket_2, :join_shoulders])
    all.push([:hem_button_stand, :mark_pocket_2])
    all.append(second_pocket_work(style.pocket_shape))
  }

  all
}

fn front_edge(front: Front) -> Sequence {
  match front {
    :plain => [:fold_front]
    :placket => [:fuse_placket, :set_placket]
    :concealed => [:crease_fly, :hole_fly, :close_fly]
  }
}

// From setting the sleeves to closing the sides.
fn seam_work(seams: Seams) -> Sequence {
  match seams {
    :overlocked => [:overlock_sleeves, :overlock_sides]
    :topstitched => [:overlock_sleeves, :topstitch_armholes, :overlock_sides, :topstitch_sides]
    :felled => [:lap_sleeves, :topstitch_armholes, :fell_sides]
    :french => [:french_sleeves, :run_sides, :press_sides, :enclose_sides]
  }
}

fn collar_work(collar: Collar) -> List<Sequence> {
  leaf: Sequence = [:fuse_collar, :run_collar, :turn_collar, :topstitch_collar]
  band_on: Sequence = [:topstitch_band, :set_collar, :close_collar, :hole_band, :mark_buttons]
  match collar {
    :band => [[:fuse_band, :hem_band, :run_band, :topstitch_band], band_on]
    :camp => [leaf + [:set_collar, :face_lapels, :close_collar, :mark_buttons]]
    :classic => [leaf + [:join_band], [:fuse_band, :hem_band, :join_band, :topstitch_band], band_on]
    :button_down =>
      collar_work(:classic) + [[:close_collar, :hole_points, :mark_buttons, :button_points, :trim]]
  }
}

// A sleeve is finished before its seams are sewn, and a cuff goes on once they're done.
fn sleeve_work(cuffs: Cuffs, seams: Sequence) -> List<Sequence> {
  long: List<Sequence> = [
    [Operation.crease_vents, :set_vents] + seams + [:set_cuffs],
    [:fuse_cuffs, :hem_cuffs, :run_cuffs, :turn_cuffs, :topstitch_cuffs, :set_cuffs],
  ]
  buttoned: Sequence = [:set_cuffs, :hole_cuffs, :mark_buttons, :button_cuffs, :trim]
  match cuffs {
    :short_sleeve => [[Operation.hem_sleeves] + seams]
    :barrel => long + [buttoned]
    :two_button => long + [
      buttoned,
      [:hole_cuffs, :hole_cuffs_2, :mark_buttons],
      [:button_cuffs, :button_cuffs_2, :trim],
    ]
    :french => long + [[:run_cuffs, :run_turnbacks, :turn_cuffs], [:set_cuffs, :hole_links, :trim]]
  }
}

fn first_pocket_work(shape: PocketShape) -> List<Sequence> {
  patch: Sequence = [:hem_pocket, :crease_pocket, :set_pocket]
  match shape {
    :patch => [patch]
    :pleated => [patch, [:pleat_pocket, :hem_pocket]]
    :flap => [
      patch,
      [:run_flap, :turn_flap, :set_flap, :hole_flap, :mark_buttons, :button_flap, :trim],
      [:set_pocket, :set_flap, :join_shoulders],
    ]
  }
}

fn second_pocket_work(shape: PocketShape) -> List<Sequence> {
  patch: Sequence = [:hem_pocket_2, :crease_pocket_2, :set_pocket_2]
  match shape {
    :patch => [patch]
    :pleated => [patch, [:pleat_pocket_2, :hem_pocket_2]]
    :flap => [
      patch,
      [:run_flap_2, :turn_flap_2, :set_flap_2, :hole_flap_2, :mark_buttons, :button_flap_2, :trim],
      [:set_pocket_2, :set_flap_2, :join_shoulders],
    ]
  }
}

// Starts with all the ticked work, and takes back whatever a tailor couldn't have done by then.
pub fn done_first(style: Style, ticked: Set<Operation>) -> Set<Operation> {
  all = sequences(style)
  var done = Set.of(all.flat_map(it => it).filter(it => ticked.has(it)))
  loop {
    size = done.size
    for sequence in all {
      for at in 1..sequence.size {
        if not done.has(sequence[at - 1]) { done.swap_remove(sequence[at]) }
      }
    }

    if done.size == size { return done }
  }
}
