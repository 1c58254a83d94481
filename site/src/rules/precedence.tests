import ./operation { operations_for }
import ./samples { every_style }
import ./style { Style }
import ./tailor { Sequence }

// All that has to come before `last` in this style, however indirectly.
fn ancestors(style: Style, last: Operation) -> Set<Operation> {
  var found = Set.of(prerequisites(last).filter(it => style.has(it.detail)))
  for operation in reverse operations_for(style) {
    if not found.has(operation) { continue }
    for earlier in prerequisites(operation) {
      if style.has(earlier.detail) { found.add(earlier) }
    }
  }

  found
}

test "in every style, inspection waits for all the other work" {
  for style in every_style() {
    expect ancestors(style, :inspect).size == operations_for(style).size - 1
  }
}

test "leaving out a detail never breaks a chain that a tailor would insist on" {
  chains: List<(Operation, Operation)> = [
    (:fuse_collar, :set_collar),
    (:fuse_band, :set_collar),
    (:join_shoulders, :set_collar),
    (:fuse_cuffs, :set_cuffs),
    (:set_vents, :set_cuffs),
    (:hem_pocket, :hem_bottom),
    (:hem_pocket_2, :hem_bottom),
    (:set_placket, :hem_bottom),
    (:hole_fly, :button_front),
    (:hole_front, :button_front),
    (:hole_cuffs, :button_cuffs),
    (:hole_flap_2, :button_flap_2),
  ]
  for style in every_style() {
    for (first, last) in chains {
      if style.has(first.detail) and style.has(last.detail) {
        expect ancestors(style, last).has(first)
      }
    }
  }
}

// Each operation in these sequences, paired with the one that follows it.
fn handovers(sequences: [Sequence]) -> List<(Operation, Operation)> {
  sequences.flat_map(it => List.filled_by(it.size - 1, at => (it[at], it[at + 1])))
}

// This asks `depends_on`, since that's what a line is checked by.
test "in every style, each operation waits for the one that a tailor does just before it" {
  for style in every_style() {
    expect handovers(tailor.sequences(style)).filter(((first, next)) => not depends_on(next, first))
      == []
  }
}

fn leads_to(pairs: [(Operation, Operation)], from: Operation, to: Operation) -> Bool {
  pairs.has((from, to)) or pairs.any(((first, next)) => first == from and leads_to(pairs, next, to))
}

// A dependency that isn't real would refuse a good arrangement.
test "in every style, nothing waits for work that a tailor could leave until later" {
  set_time_limit(120s)
  for style in every_style() {
    (pairs, work) = (handovers(tailor.sequences(style)), operations_for(style))
    for operation in work {
      awaited = prerequisites(operation).filter(it => work.has(it))
      expect awaited.filter(it => not leads_to(pairs, it, operation)) == []
    }
  }
}
