// A field's entry ends as the mouse goes down elsewhere, but there's only a click if it comes up on
// the same control. Taking the entry can move that control, so a field waits here first.
import browser

// The click is heard on its way down, so the entry is taken before the control's own handler runs.
task follow_presses {
  document.on_mousedown(event => if may_click(event) { hold() }, capture: true)
  document.on_click(_ => hold.stop(), capture: true)
  await until false
}

// A drag on the board isn't waited for, since it should be on the line that the entry gives.
fn may_click(event: MouseEvent) -> Bool {
  control = event.target?.as<Element>()?.closest("button:not(.sortable-handle), label, input")
  event.button == 0 and control is not none
}

// A press may never end in a click, as when it opens a menu, and the entry still has to be taken.
action hold() {
  restart if running

  await sleep(3s)
}

pub fn until_over() { await until not hold.running }
