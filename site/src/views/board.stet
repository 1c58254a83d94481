// A card for each workstation, between which operations can be moved by hand.
import icons { Icon }
import extra/sortable
import ../job
import ../rules/arrange
import ../rules/line { Fault, Line, Station }
import ../rules/operation { Operation }
import ../rules/pace { bottlenecks, pace_of }
import ../rules/wording/formats
import ../rules/wording/refusals
import ./notice

pub view Board(line: Line) {
  live slowest = bottlenecks(line)
  live lists = line.stations.map(station => station.operations)
  live board = sortable.board(@lists, it => it, it => it.label, on.move: move(value))

  fn move(wanted: sortable.Move<Operation>) {
    keep_if_allowed(() => arrange.moved(line, wanted.id, wanted.to.list, wanted.to.index))
  }

  <Heading/>
  <div class="cards">
    for at, station in line.stations key at {
      <section class="workstation" class.slowest={@slowest.has(Size(at))}>
        <CardHeading line={line} station={station} at={at}/>
        <sortable.Column board={@board} index={at} label="Station {at + 1}">
          view row(operation) {
            <span class="operation" class.new={not job.quoted.has(operation.detail)}>
              <span>{operation.label}</span>
              if line.factory.seconds(operation, station.machine) is some(seconds) {
                <small>"{seconds} s"</small>
              }
            </span>
          }
        </sortable.Column>
      </section>
    }
  </div>
}

fn keep_if_allowed(propose: fn() -> Line fails Fault) {
  job.keep_arrangement(propose() catch fault {
    notice.refuse(refusals.fault_sentence(fault))
    return
  })
}

view Heading() {
  <header class="heading">
    <h2>"Workstations"</h2>
    <p class="hint arranged">
      match job.arrangement {
        :absent => "Drag an operation to another station, and the operators are shared out again."
        :in_use => {
          if job.outcome is :ready(estimate) {
            "Arranged by hand, it makes {estimate.shirts_a_day.with_commas()} a day."
          }
          if job.balanced_output is some(shirts) {
            " The automatic line makes {shirts.with_commas()}."
          }
        }
        :for_other_work => {
          "Your own arrangement was made with other work done before the line, so this is the "
          "automatic line. It’s kept in case you put the ticks back."
        }
        :too_big => "Your own arrangement no longer fits the factory, so this is the automatic line."
      }
    </p>
    if job.arrangement != :absent {
      <button class="small" on.click={job.forget_arrangement()}>
        <Icon name={icons.wand_sparkles}/>"Balance automatically"
      </button>
    }
  </header>
}

view CardHeading(line: Line, station: Station, at: Size) {
  pace = pace_of(line.factory, station)

  <header>
    <span class="place">{at + 1}</span>
    <div>
      <h3>{station.machine.label}</h3>
      <small>"{pace.crew.with_noun("operator", "operators")} · {formats.seconds_each(pace)}"</small>
    </div>
    if station.operations.size > 1 {
      <button
        class="icon small ghost"
        aria-label="Split station {at + 1}"
        data-tip="Give the last operation its own station"
        on.click={keep_if_allowed(() => arrange.split(line, at))}
      >
        <Icon name={icons.split}/>
      </button>
    }
  </header>
}
