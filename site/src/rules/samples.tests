// Helpers for the tests of the rules.
import ./factory { Count, Factory }
import ./line { Station }
import ./machine { Machine }
import ./operation { operations_for }
import ./style { Collar, Cuffs, Front, PocketShape, Pockets, Seams, Style }

pub fn every_style() -> List<Style> {
  var styles = [Style {}].list()
  styles = styles.flat_map(style => Collar.all.map(collar => Style { ..style, collar }))
  styles = styles.flat_map(style => Front.all.map(front => Style { ..style, front }))
  styles = styles.flat_map(style => Cuffs.all.map(cuffs => Style { ..style, cuffs }))
  styles = styles.flat_map(style => Pockets.all.map(pockets => Style { ..style, pockets }))
  styles =
    styles.flat_map(style => PocketShape.all.map(pocket_shape => Style { ..style, pocket_shape }))
  styles.flat_map(style => Seams.all.map(seams => Style { ..style, seams }))
}

expect every_style().size == 1728

pub fn ample_factory(operators: Count = 200) -> Factory {
  Factory { operators, machines: Map.of(Machine.all, machine => (machine, Count(200))) }
}

// The simplest line there is, with a station and an operator for each operation.
pub fn one_each(style: Style) -> List<Station> {
  operations_for(style).map(it => Station { machine: it.machine, operations: [it] })
}
