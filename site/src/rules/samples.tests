// Helpers for the tests.
import random
import time { Date }
import ./estimate { Estimate, Order, outcome_on }
import ./factory { Count, Factory, example_factory }
import ./inquiry { Job }
import ./line { Line, Station }
import ./machine { Machine }
import ./operation { Operation, operations_for }
import ./precedence { prerequisites }
import ./shift { Shift, example_shift }
import ./style { Collar, Cuffs, Front, PocketShape, Pockets, Seams, Style }
import ./workdays { Holiday, Holidays, most_holidays }

pub fn every_style() -> List<Style> {
  var styles = [Style {}].list()
  styles = styles.flat_map(style => Collar.all.map(collar => Style { ..style, collar }))
  styles = styles.flat_map(style => Front.all.map(front => Style { ..style, front }))
  styles = styles.flat_map(style => Cuffs.all.map(cuffs => Style { ..style, cuffs }))
  styles = styles.flat_map(style => Pockets.all.map(pockets => Style { ..style, pockets }))
  styles =
    styles.flat_map(style => PocketShape.all.map(pocket_shape => Style { ..style, pocket_shape }))
  styles.flat_map(style => Seams.all.map(seams => Style { ..style, seams }))
}

expect every_style().size == 1728

// A page test is too slow to be given 200 generated styles, so it takes one for each of a few
// seeds.
pub fn drawn_style(seed: u64) -> Style {
  var rng = random.new(seed)
  styles = every_style()
  styles[rng.below(styles.size)]
}

pub fn ample_factory(operators: Count = 200) -> Factory {
  Factory { operators, machines: Map.of(Machine.all, machine => (machine, Count(200))) }
}

pub const fusing_work: List<Operation> = [:fuse_collar, :fuse_band, :fuse_cuffs, :fuse_placket]

// Ticks drawn one at a time would seldom reach past the first operations. So this ticks the whole
// list up to some point, and then flips a few.
pub data Ticks { first: u8, flipped: List<Operation> }

pub fn Ticks.operations(self) -> Set<Operation> {
  count = Int(@first) % (Operation.all.size + 1)
  Set.of(Operation.all.filter(it => (Int(it) < count) != @flipped.has(it)))
}

pub const plain_order = Order { name: "", quantity: 12_000, day_rate: 18 }

// The example factory's job for a style, which is also its quote.
pub fn job_for(style: Style) -> Job {
  Job {
    style,
    quoted: style,
    factory: example_factory(),
    shift: example_shift(),
    order: plain_order,
  }
}

// The simplest line there is, with a station and an operator for each operation.
pub fn one_each(style: Style) -> List<Station> {
  operations_for(style).map(it => Station { machine: it.machine, operations: [it] })
}

// An estimate on that line, or none if the shift has no time for a shirt.
pub fn estimate_in(
  shift: Shift,
  order: Order,
  style: Style = Style {},
  operators: Count = 200,
) -> Estimate? {
  outcome_on(Line(style, ample_factory(operators), one_each(style)), shift, order).estimate()
}

// In the example's shift, that line makes 360 a day unless its seams are French.
pub fn estimate_for(order: Order, style: Style = Style {}, operators: Count = 200) -> Estimate {
  estimate_in(example_shift(), order, style, operators) else panic("there's time")
}

// Takes the operations in any order that's allowed, and fills each station before it opens another.
pub fn packed_stations(style: Style, seed: u64) -> List<Station> {
  var rng = random.new(seed), left = operations_for(style), stations = List<Station>()
  while not left.is_empty() {
    ready = left.filter(it => not prerequisites(it).any(earlier => left.has(earlier)))
    fitting = ready.filter(it => {
      stations.last() is some(last)
        and last.operations.size < 4
        and it.seconds_on(last.machine) is not none
    })

    choices = if fitting.is_empty() { ready } else { fitting }
    next = choices[rng.below(choices.size)]
    if fitting.is_empty() {
      stations.push(Station { machine: next.machine, operations: [] })
    }

    stations[stations.size - 1].operations.push(next)
    left.retain(it => it != next)
  }

  stations
}

pub fn date(text: Str) -> Date { Date.parse(text) else panic("that's a date") }

// A day of March 2027, which may run on into the months before and after.
pub fn march(day: Int) -> Date {
  Date.of(2027, 3, 1)?.plus_days(day - 1) else panic("that's a date")
}

pub data Spell { begins: u8, length: u8 }

// Holidays in the spring of 2027, in any order, which often touch or overlap.
pub fn holidays_from(spells: [Spell]) -> Holidays {
  List.filled_by(min(spells.size, most_holidays), at => {
    first = Int(spells[at].begins) % 120 - 20
    last = first + Int(spells[at].length) % 12
    Holiday { id: at, name: "Holiday {at}", first: march(first), last: march(last) }
  })
}

pub fn is_day_off(day: Date, holidays: [Holiday]) -> Bool {
  day.weekday() == 5 or holidays.any(it => it.first <= day <= it.last)
}

// Sews the order a day at a time, and gives each working day with its total so far.
pub fn model_days(estimate: Estimate, start: Date) -> List<(Date, Int)> {
  (order, minutes) = (estimate.order, estimate.shift.working_minutes())
  var days = List<(Date, Int)>(), day = start, total = 0

  // This is in hundredths of a minute at full pace.
  var sewing = -100 * estimate.filling_minutes
  while total < order.quantity {
    if not is_day_off(day, order.holidays) {
      sewing += (order.learning.get(days.size) else 100) * minutes
      total = min(max(sewing, 0) * estimate.shirts_a_day / (100 * minutes), order.quantity)
      days.push((day, total))
    }

    day = day.plus_days(1) else panic("that's a date")
  }

  days
}
