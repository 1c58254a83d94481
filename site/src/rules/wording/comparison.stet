// How a style compares with the quote.
import ../choice { differences }
import ../estimate { Estimate }
import ../style { Style }
import ./formats { cents, from_hundredths, hundredths, whole_dollars }

// Such as "One pocket → Two pockets", for each choice that differs from the quote.
pub fn change_list(quoted: Style, style: Style) -> List<Text> {
  differences(quoted, style).map(question => {
    now = question.answer_in(style).title()
    if question.applies_to(quoted) { "{question.answer_in(quoted).title()} → {now}" } else { now }
  })
}

pub fn headline(quoted: Estimate, now: Estimate) -> Text {
  (before, after) = (quoted.line.style, now.line.style)
  is_just_a_pocket = before.pockets == :one
    and after == Style { ..before, pockets: :two }
    and not (quoted.is_by_hand or now.is_by_hand)
  subject = if is_just_a_pocket { "A second pocket" } else { "This version" }

  change = now.shirt_mills - quoted.shirt_mills
  if change == 0 { return "{subject} leaves the cost of a shirt as it was." }
  "{subject} {if change > 0 { "adds" } else { "saves" }} {cents(change.abs())} a shirt."
}

pub fn explanation(quoted: Estimate, now: Estimate) -> Text {
  effect =
    "{work_clause(quoted, now)}, and {output_clause(quoted, now)}. {order_sentence(quoted, now)}"
  lines = arranged_lines(quoted.is_by_hand, now.is_by_hand) else return effect
  "{effect} {lines} arranged by hand, which may account for some of that."
}

table arranged_lines(is_quote_by_hand: Bool, is_now_by_hand: Bool) -> Str? {
  false | false => none
  false | true  => "This line was"
  true  | false => "The quote’s line was"
  true  | true  => "Both lines were"
}

fn work_clause(quoted: Estimate, now: Estimate) -> Text {
  change = hundredths(now.seconds_a_shirt) - hundredths(quoted.seconds_a_shirt)
  if change == 0 { return "It takes as much work as before" }
  "It takes {from_hundredths(change.abs())} minutes {if change > 0 { "more" } else { "less" }} work"
}

fn output_clause(quoted: Estimate, now: Estimate) -> Text {
  change = now.shirts_a_day - quoted.shirts_a_day
  if change == 0 { return "the line makes just as many shirts a day" }
  "the line {if change > 0 { "gains" } else { "loses" }} {change.abs().with_noun("shirt", "shirts")} a day"
}

fn order_sentence(quoted: Estimate, now: Estimate) -> Text {
  days = now.days - quoted.days
  cost = whole_dollars(now.order_cents) - whole_dollars(quoted.order_cents)
  timing = if days == 0 {
    "ends on the same day"
  } else {
    "ends {days.abs().with_noun("working day", "working days")} {if days > 0 { "later" } else { "sooner" }}"
  }

  price = if cost == 0 {
    "the same"
  } else {
    "${cost.abs().with_commas()} {if cost > 0 { "more" } else { "less" }}"
  }

  "The order {timing} and costs {price}."
}
