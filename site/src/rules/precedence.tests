import ./operation { operations_for }
import ./samples { every_style }
import ./style { Style }

// All that has to come before `last` in this style, however indirectly.
fn ancestors(style: Style, last: Operation) -> Set<Operation> {
  var found = Set.of(prerequisites(last).filter(it => style.has(it.detail)))
  for operation in reverse operations_for(style) {
    if not found.has(operation) { continue }
    for earlier in prerequisites(operation) {
      if style.has(earlier.detail) { found.add(earlier) }
    }
  }

  found
}

test "in every style, inspection waits for all the other work" {
  for style in every_style() {
    expect ancestors(style, :inspect).size == operations_for(style).size - 1
  }
}

test "leaving out a detail never breaks a chain that a tailor would insist on" {
  chains: List<(Operation, Operation)> = [
    (:fuse_collar, :set_collar),
    (:fuse_band, :set_collar),
    (:join_shoulders, :set_collar),
    (:fuse_cuffs, :set_cuffs),
    (:set_vents, :set_cuffs),
    (:hem_pocket, :hem_bottom),
    (:hem_pocket_2, :hem_bottom),
    (:set_placket, :hem_bottom),
    (:hole_fly, :button_front),
    (:hole_front, :button_front),
    (:hole_cuffs, :button_cuffs),
    (:hole_flap_2, :button_flap_2),
  ]
  for style in every_style() {
    for (first, last) in chains {
      if style.has(first.detail) and style.has(last.detail) {
        expect ancestors(style, last).has(first)
      }
    }
  }
}
