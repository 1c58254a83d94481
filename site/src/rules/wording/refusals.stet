// Why a line, a move or a tick can't be had, and what would have to be added.
import ../factory { Resource, Shortage }
import ../line { Fault, most_operations }
import ../operation { Operation }
import ./formats { listed }

fn resource_noun(resource: Resource, count: Int) -> Text {
  noun = if resource is :machines(machine) { machine.noun } else { "operator" }
  if count == 1 { noun } else { "{noun}s" }
}

// Such as "2 operators and 1 iron".
pub fn additions(lacking: [Shortage]) -> Text {
  listed(lacking.map(shortage => {
    count = shortage.needed - shortage.available
    "{count} {resource_noun(shortage.resource, count)}"
  }))
}

pub fn shortage_sentence(shortage: Shortage) -> Text {
  noun = resource_noun(shortage.resource, shortage.needed)
  available = if shortage.available == 0 { "none" } else { "{shortage.available}" }
  "It needs {shortage.needed} {noun}, and the factory has {available}."
}

pub fn fault_sentence(fault: Fault) -> Text {
  match fault {
    :miscounted(operation) => "“{operation.label}” has to be done exactly once."
    :too_early(operation, needs) => "“{operation.label}” can’t come before “{needs.label}”."
    :wrong_machine(operation, machine) =>
      "“{operation.label}” can’t be done at this station’s {machine.noun}."
    :bad_station_size => "A station takes from 1 to {most_operations} operations."
    :no_work => "A line needs some work to do."
    :short_of(lacking) => lacking.map(it => shortage_sentence(it)).join(" ")
  }
}

// Why a ticked operation still has to be done on the line.
pub fn waiting_sentence(awaited: [Operation]) -> Text {
  "Still on the line, as it waits for {listed(awaited.map(it => "“{it.label}”"))}."
}
