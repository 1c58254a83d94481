// The field for a date that's saved as it's entered. It can change the date, but never remove it.
import browser
import time { Date }
import ./notice
import ./press

// Typing is `incomplete` if its last key left no date. That has to be noted then, since a browser
// turns a month or a day of 0 into 1 as the focus leaves.
type Typing = idle | under_way | incomplete

// What's in the field when an entry ends.
type Reading = unchanged | whole(Date) | no_date | bad_year

fn judge(text: Str, kept: Str, is_incomplete: Bool) -> Reading {
  if is_incomplete { return :no_date }
  if text == kept { return :unchanged }
  if text.is_empty() { return :no_date }
  if Date.parse(text) is some(day) and day.year >= 1000 { :whole(day) } else { :bad_year }
}

// A date that's picked is entered at once. One that's typed waits for Enter or for the focus to
// leave, since on the way to the 20th the field holds the 2nd, which mustn't be kept or refused.
// A refusal begins with `named`, and says what the field `wants` unless only the year is wrong.
pub view DateField(named: Str, wants: Str, in_use: Date?, on.enter: Date, ...input) {
  live kept = if in_use is some(day) { "{day}" } else { "" }
  var text = copy @kept
  var typing = Typing.idle
  var redraws = 0

  task follow_job {
    restart on @kept, @redraws

    @text = copy @kept
  }

  // After an entry that its parent refuses, nothing else has changed that would put the field back.
  fn redraw() { @redraws += 1 }

  action finish(field: HTMLInputElement) {
    queue if running

    reading = judge(@text, @kept, @typing == :incomplete or field.validity.bad_input)
    @typing = :idle
    match reading {
      :unchanged => return
      :whole(day) => await accept(day)
      :no_date => await refuse(field, wants)
      :bad_year => await refuse(field, "Enter a year of four digits.")
    }

    redraw()
  }

  fn accept(day: Date) {
    await press.until_over()
    await on.enter(day)
  }

  fn refuse(field: HTMLInputElement, reason: Text) {
    // This can't wait, or Stet would refuse the entry too, in words of its own.
    field.value = @kept
    await press.until_over()
    notice.refuse_entry(named, reason)
  }

  fn after_key(key: Str, field: HTMLInputElement) {
    if @typing == :under_way and field.validity.bad_input { @typing = :incomplete }

    // Tab stops at the calendar's button, without a blur, though the person has left the date.
    if key == "Tab" and not field.matches(":focus") { finish(field) }
  }

  <input
    type="date"
    value={edit @text}
    on.keydown={
      if event.key == "Enter" {
        finish(field_of(event.handle))
      } else {
        @typing = if opens_calendar(event) { :idle } else { :under_way }
      }
    }
    on.click={@typing = :idle}
    on.change={if @typing == :idle { finish(field_of(event.handle)) }}
    on.keyup={after_key(event.key, field_of(event.handle))}
    on.blur={finish(field_of(event.handle))}
    ...
  />
}

fn opens_calendar(key: KeyEvent) -> Bool {
  key.key is " " | "F4" or (key.alt and key.key == "ArrowDown")
}

fn field_of(handle: EventHandle) -> HTMLInputElement {
  event_of(handle)?.target?.as<HTMLInputElement>() else panic("the event is the field's")
}
