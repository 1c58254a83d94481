// The fields for numbers. Each is given a type with a range, whose sentence says what it wants.
import json { Json }
import ../rules/estimate { DayRate, Usd }
import ./notice
import ./press

pub view WholeField<T: Json + Shown + Copy + Owned>(label: Str, number: T, on.enter: T) {
  live in_use = "{number}".to_int()
  var typed = @in_use

  <Field
    aria-label={label}
    inputmode="numeric"
    value={edit @typed}
    typed={edit @typed}
    in_use={@in_use}
    on.finish={on.enter(in_range<T, Int>(label, value) else return)}
  />
}

pub view DollarField(label: Str, number: DayRate, on.enter: DayRate) {
  live in_use: Usd? = number
  var typed = @in_use

  <Field
    aria-label={label}
    inputmode="decimal"
    value={edit @typed}
    typed={edit @typed}
    in_use={@in_use}
    on.finish={on.enter(in_range<DayRate, Usd>(label, value) else return)}
  />
}

// Shows the number that's in use, except while another is being typed. Only a field that's tied to
// a var hears of text that doesn't read, as none. Its caller ties it, since a generic view can't.
view Field<N: Number>(edit typed: N?, in_use: N?, on.finish: N?, ...input) {
  var is_typing = false
  live is_entering = @is_typing or finish.running

  task follow_job {
    restart on in_use, @is_entering

    if not @is_entering { @typed = in_use }
  }

  action finish() {
    queue if running

    // Text that doesn't read can't stay while this waits, or Stet would refuse it in its own words.
    entry = @typed
    if entry is none { @typed = in_use }
    await press.until_over()
    await on.finish(entry)
    @is_typing = false
  }

  <input on.input={@is_typing = true} on.change={finish()} on.blur={@is_typing = false} .../>
}

// Reading the number as JSON gives the type's own sentence. No field takes a negative number, so
// -1 gets that sentence for text that didn't read.
fn in_range<T: Json + Owned, N: Number>(label: Str, typed: N?) -> T? {
  json.decode<T>(if typed is some(number) { "{number}" } else { "-1" }) catch refusal {
    notice.refuse_entry(label, "{refusal.reason}")
    return none
  }
}
