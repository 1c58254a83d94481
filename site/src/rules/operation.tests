import ./samples { every_style }
import ./tailor

fn added(from: Style, to: Style) -> List<Operation> {
  operations_for(to).filter(operation => not from.has(operation.detail))
}

test "every style calls for just the operations that a tailor would do" {
  for style in every_style() {
    (done, called_for) = (tailor.sequences(style).flat_map(it => it), operations_for(style))
    expect done.filter(it => not called_for.has(it)) == []
    expect called_for.filter(it => not done.has(it)) == []
  }
}

test "a second pocket adds four operations, and takes none away" {
  two = Style { pockets: :two }
  expect added(Style {}, two) == [:hem_pocket_2, :crease_pocket_2, :mark_pocket_2, :set_pocket_2]
  expect added(two, Style {}).is_empty()
}

test "a shirt with no pockets has no pocket work, whatever shape was chosen" (style: Style) {
  bare = operations_for(Style { ..style, pockets: :zero })
  expect not bare.any(operation => operation.part is :first_pocket | :second_pocket)
}

test "the second pocket gets the same work as the first" (style: Style) {
  work = operations_for(Style { ..style, pockets: :two })
  machines_for_first = work.filter(it => it.part == :first_pocket).map(it => it.machine)
  expect work.filter(it => it.part == :second_pocket).map(it => it.machine) == machines_for_first
}

test "every shirt has its sleeves, sides, front and cuffs done in just one way" {
  alternatives: List<List<Operation>> = [
    [:lap_sleeves, :french_sleeves, :overlock_sleeves],
    [:overlock_sides, :fell_sides, :enclose_sides],
    [:fold_front, :set_placket, :close_fly],
    [:hole_front, :hole_fly],
    [:hem_sleeves, :hole_cuffs, :hole_links],
    [:join_band, :run_band, :face_lapels],
  ]
  for style in every_style() {
    work = operations_for(style)
    for ways in alternatives { expect ways.count(way => work.has(way)) == 1 }
  }
}

test "a lockstitch machine stands in for a special one, more slowly" {
  expect Operation.fell_sides.seconds_on(:feed_off_arm) == 50
  expect Operation.fell_sides.seconds_on(:lockstitch) == 108
  expect Operation.fell_sides.seconds_on(:overlock) is none
  expect Operation.hole_front.seconds_on(:lockstitch) is none
}

// Work that's put down to the wrong machine could be promised by a factory that lacks the right
// one.
test "each machine but the lockstitch can do just its own kind of work" {
  kinds: List<(Machine, List<Operation>)> = [
    (:overlock, [:overlock_sleeves, :overlock_sides]),
    (:feed_off_arm, [:fell_sides]),
    (:placket, [:set_placket]),
    (:pocket_setter, [:set_pocket, :set_pocket_2]),
    (:buttonhole, Operation.all.filter(it => it.name.starts_with("hole_"))),
    (:button, Operation.all.filter(it => it.name.starts_with("button_"))),
    (:fusing, Operation.all.filter(it => it.name.starts_with("fuse_"))),
    (:iron, Operation.all.filter(it => it.name.cut('_').0 is "turn" | "crease" | "press")),
    (:hand, [:mark_pocket, :mark_pocket_2, :mark_buttons, :trim, :inspect]),
  ]
  for (machine, work) in kinds {
    expect Operation.all.filter(it => it.seconds_on(machine) is not none) == work
  }
}

test "a lockstitch machine stands in for no work but plackets, pockets and felled seams" {
  others = Operation.all.filter(it => it.machine != :lockstitch)
  expect others.filter(it => it.seconds_on(:lockstitch) is not none)
    == [:set_placket, :set_pocket, :set_pocket_2, :fell_sides]
}

test "each part of a shirt takes the time that was added up for it by hand" {
  for style in every_style() {
    shape = [0, 20, 80][Int(style.pocket_shape)]
    totals: List<(Part, Int)> = [
      (:collar, [170, 216, 274, 300][Int(style.collar)]),
      (:front, [130, 146, 198][Int(style.front)]),
      (:cuffs, [40, 216, 236, 276][Int(style.cuffs)]),
      (:sleeves, if style.cuffs == :short_sleeve { 0 } else { 84 }),
      (:first_pocket, if style.pockets == :zero { 0 } else { 64 + shape }),
      (:second_pocket, if style.pockets == :two { 68 + shape } else { 0 }),
      (:yoke, 118),
      (:seams, [86, 188, 158, 248][Int(style.seams)]),
      (:hem, 48),
      (:finishing, 85),
    ]
    work = operations_for(style)
    for (part, seconds) in totals {
      expect work.filter(it => it.part == part).sum(it => Int(it.seconds)) == seconds
    }
  }
}
