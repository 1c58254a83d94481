import ./samples { every_style }

fn added(from: Style, to: Style) -> List<Operation> {
  operations_for(to).filter(operation => not from.has(operation.detail))
}

test "a second pocket adds four operations, and takes none away" {
  two = Style { pockets: :two }
  expect added(Style {}, two) == [:hem_pocket_2, :crease_pocket_2, :mark_pocket_2, :set_pocket_2]
  expect added(two, Style {}).is_empty()
}

test "a shirt with no pockets has no pocket work, whatever shape was chosen" (style: Style) {
  bare = operations_for(Style { ..style, pockets: :zero })
  expect not bare.any(operation => operation.part is :first_pocket | :second_pocket)
}

test "the second pocket gets the same work as the first" (style: Style) {
  work = operations_for(Style { ..style, pockets: :two })
  machines_for_first = work.filter(it => it.part == :first_pocket).map(it => it.machine)
  expect work.filter(it => it.part == :second_pocket).map(it => it.machine) == machines_for_first
}

test "every shirt has its sleeves, sides, front and cuffs done in just one way" {
  alternatives: List<List<Operation>> = [
    [:lap_sleeves, :french_sleeves, :overlock_sleeves],
    [:overlock_sides, :fell_sides, :enclose_sides],
    [:fold_front, :set_placket, :close_fly],
    [:hole_front, :hole_fly],
    [:hem_sleeves, :hole_cuffs, :hole_links],
    [:join_band, :run_band, :face_lapels],
  ]
  for style in every_style() {
    work = operations_for(style)
    for ways in alternatives { expect ways.count(way => work.has(way)) == 1 }
  }
}

test "a lockstitch machine stands in for a special one, more slowly" {
  expect Operation.fell_sides.seconds_on(:feed_off_arm) == 50
  expect Operation.fell_sides.seconds_on(:lockstitch) == 108
  expect Operation.fell_sides.seconds_on(:overlock) is none
  expect Operation.hole_front.seconds_on(:lockstitch) is none
}
