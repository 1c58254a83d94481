// One option that a merchandiser can pick, and the question that it answers.
import ./style { Collar, Cuffs, Detail, Front, PocketShape, Pockets, Seams, Style }

pub table Question | label: Str {
  collar           | "Collar"
  front            | "Front"
  cuffs            | "Cuffs"
  pockets          | "Pockets"
  pocket_shape     | "Pocket shape"
  seams            | "Seams"
}

pub type Choice =
  | collar(Collar)
  | front(Front)
  | cuffs(Cuffs)
  | pockets(Pockets)
  | pocket_shape(PocketShape)
  | seams(Seams)

pub fn Question.choices(self) -> List<Choice> {
  match self {
    :collar => Collar.all.map(it => Choice.collar(it))
    :front => Front.all.map(it => Choice.front(it))
    :cuffs => Cuffs.all.map(it => Choice.cuffs(it))
    :pockets => Pockets.all.map(it => Choice.pockets(it))
    :pocket_shape => PocketShape.all.map(it => Choice.pocket_shape(it))
    :seams => Seams.all.map(it => Choice.seams(it))
  }
}

pub fn Question.answer_in(self, style: Style) -> Choice {
  match self {
    :collar => :collar(style.collar)
    :front => :front(style.front)
    :cuffs => :cuffs(style.cuffs)
    :pockets => :pockets(style.pockets)
    :pocket_shape => :pocket_shape(style.pocket_shape)
    :seams => :seams(style.seams)
  }
}

pub fn Question.applies_to(self, style: Style) -> Bool {
  self != :pocket_shape or style.pockets != :zero
}

pub fn Choice.applied_to(self, style: Style) -> Style {
  match self {
    :collar(collar) => Style { ..style, collar }
    :front(front) => Style { ..style, front }
    :cuffs(cuffs) => Style { ..style, cuffs }
    :pockets(pockets) => Style { ..style, pockets }
    :pocket_shape(pocket_shape) => Style { ..style, pocket_shape }
    :seams(seams) => Style { ..style, seams }
  }
}

pub fn Choice.label(self) -> Text {
  match self {
    :collar(it) => it.label
    :front(it) => it.label
    :cuffs(it) => it.label
    :pockets(it) => it.label
    :pocket_shape(it) => it.label
    :seams(it) => it.label
  }
}

// A name that makes sense away from its question, such as "French cuffs".
pub fn Choice.title(self) -> Text {
  match self {
    :collar(_) => "{@label()} collar"
    :front(:placket) => @label()
    :front(_) => "{@label()} front"
    :cuffs(:short_sleeve) => "Short sleeves"
    :cuffs(_) => "{@label()} cuffs"
    :pockets(:zero) => "No pockets"
    :pockets(:one) => "One pocket"
    :pockets(:two) => "Two pockets"
    :pocket_shape(_) => "{@label()} pocket"
    :seams(_) => "{@label()} seams"
  }
}

// The questions whose answers make `style` a different shirt from `quoted`.
pub fn differences(quoted: Style, style: Style) -> List<Question> {
  claim result.is_empty() == is_same_shirt(quoted, style)

  // A pocket that's new is taken to be a patch, unless its shape is named.
  claim if quoted.pockets == :zero {
    result.has(:pocket_shape) == (style.pockets != :zero and style.pocket_shape != :patch)
  }

  proof same_shirts_are_sewn_alike(quoted, style)
  sewn = quoted.as_sewn()
  Question.all.filter(it => it.applies_to(style) and it.answer_in(style) != it.answer_in(sewn))
}

spec fn is_same_shirt(one: Style, other: Style) -> Bool {
  every detail: Detail { one.has(detail) == other.has(detail) }
}

proof fn same_shirts_are_sewn_alike(one: Style, other: Style) {
  claim is_same_shirt(one, other) == (one.as_sewn() == other.as_sewn())

  if is_same_shirt(one, other) {
    prove other.has(:collar(one.collar)) and other.has(:front(one.front))
    prove other.has(:cuffs(one.cuffs)) and other.has(:seams(one.seams))
    prove one.has(:first_pocket) == other.has(:first_pocket)
    prove one.has(:second_pocket) == other.has(:second_pocket)
    prove one.has(:first_shaped(one.pocket_shape)) == other.has(:first_shaped(one.pocket_shape))
  }
}

// Nothing that was chosen on the way to a quote, and isn't in its shirt, can show in a comparison.
pub proof fn same_shirts_compare_alike(quoted: Style, other: Style, style: Style) {
  claim if is_same_shirt(quoted, other) { differences(quoted, style) == differences(other, style) }

  proof same_shirts_are_sewn_alike(quoted, other)
}

test "a choice changes its own answer, and no other" (style: Style, question: Question) {
  for choice in question.choices() {
    chosen = choice.applied_to(style)
    expect question.answer_in(chosen) == choice
    expect Question.all.all(it => it == question or it.answer_in(chosen) == it.answer_in(style))

    // A shape that's remembered while there are no pockets comes back with them, as a change.
    sewn = style.as_sewn()
    expect differences(sewn, choice.applied_to(sewn)).all(changed => changed == question)
  }
}

expect differences(Style { pockets: :zero }, Style { pockets: :zero, pocket_shape: :flap })
  .is_empty()
