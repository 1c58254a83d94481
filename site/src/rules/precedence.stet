// Which operations have to be done before which.
import ./operation { Operation }

// A row names what an operation waits for in any style. A shirt that doesn't need one of those just
// doesn't wait for it.
pub table prerequisites(operation: Operation) -> [Operation] {
  :fuse_collar or :fuse_band or :fuse_cuffs or :fuse_placket => []

  :run_collar                   => [:fuse_collar]
  :turn_collar                  => [:run_collar]
  :topstitch_collar             => [:turn_collar]
  :hem_band                     => [:fuse_band]
  :join_band                    => [:topstitch_collar, :hem_band]
  :run_band                     => [:hem_band]
  :topstitch_band               => [:join_band, :run_band]

  :hem_cuffs                    => [:fuse_cuffs]
  :run_cuffs                    => [:hem_cuffs]
  :run_turnbacks                => [:run_cuffs]
  :turn_cuffs                   => [:run_cuffs, :run_turnbacks]
  :topstitch_cuffs              => [:turn_cuffs]
  :crease_vents or :hem_sleeves => []
  :set_vents                    => [:crease_vents]

  :hem_button_stand or :fold_front or :crease_fly => []
  :set_placket                  => [:fuse_placket]
  :hole_fly                     => [:crease_fly]
  :close_fly                    => [:hole_fly]

  :pleat_pocket or :run_flap or :pleat_pocket_2 or :run_flap_2 => []
  :hem_pocket                   => [:pleat_pocket]
  :crease_pocket                => [:hem_pocket]
  :turn_flap                    => [:run_flap]
  :mark_pocket                  => [:fold_front, :close_fly, :set_placket]
  :set_pocket                   => [:crease_pocket, :mark_pocket]
  :set_flap                     => [:set_pocket, :turn_flap]
  :hem_pocket_2                 => [:pleat_pocket_2]
  :crease_pocket_2              => [:hem_pocket_2]
  :turn_flap_2                  => [:run_flap_2]
  :mark_pocket_2                => [:mark_pocket, :hem_button_stand]
  :set_pocket_2                 => [:crease_pocket_2, :mark_pocket_2]
  :set_flap_2                   => [:set_pocket_2, :turn_flap_2]

  :sew_label                    => []
  :set_yoke                     => [:sew_label]
  :join_shoulders               => [
    :set_yoke, :hem_button_stand, :fold_front, :close_fly, :set_placket,
    :set_pocket, :set_pocket_2, :set_flap, :set_flap_2,
  ]
  :topstitch_yoke               => [:join_shoulders]

  :lap_sleeves or :french_sleeves or :overlock_sleeves => [:topstitch_yoke, :set_vents, :hem_sleeves]
  :topstitch_armholes           => [:lap_sleeves, :overlock_sleeves]
  :overlock_sides               => [:overlock_sleeves, :topstitch_armholes]
  :topstitch_sides              => [:overlock_sides]
  :fell_sides                   => [:topstitch_armholes]
  :run_sides                    => [:french_sleeves]
  :press_sides                  => [:run_sides]
  :enclose_sides                => [:press_sides]

  :set_collar                   => [:topstitch_yoke, :topstitch_collar, :topstitch_band]
  :face_lapels                  => [:set_collar]
  :close_collar                 => [:set_collar, :face_lapels]
  :set_cuffs                    => [:topstitch_cuffs, :overlock_sides, :topstitch_sides, :fell_sides, :enclose_sides]
  :hem_bottom                   => [:overlock_sides, :topstitch_sides, :fell_sides, :enclose_sides]

  :hole_front                   => [:close_collar, :hem_bottom]
  :hole_band or :hole_points    => [:close_collar]
  :hole_cuffs or :hole_links    => [:set_cuffs]
  :hole_cuffs_2                 => [:hole_cuffs]
  :hole_flap                    => [:set_flap]
  :hole_flap_2                  => [:set_flap_2]

  // Buttons are marked through their holes.
  :mark_buttons                 => [
    :close_collar, :hem_bottom, :hole_front, :hole_band, :hole_points,
    :hole_cuffs, :hole_cuffs_2, :hole_flap, :hole_flap_2,
  ]
  :button_front or :button_points or :button_cuffs or :button_flap or :button_flap_2 => [:mark_buttons]
  :button_cuffs_2               => [:button_cuffs]

  :trim                         => [
    :button_front, :button_points, :button_cuffs, :button_cuffs_2,
    :button_flap, :button_flap_2, :hole_links,
  ]
  :inspect                      => [:trim]
}

pub fn depends_on(operation: Operation, other: Operation) -> Bool {
  prerequisites(operation).has(other)
}

// The bulletin's own order is a possible one, so no operations wait for each other in a circle.
claim every operation: Operation {
  every earlier in prerequisites(operation) { Int(earlier) < Int(operation) }
}
