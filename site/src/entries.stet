// What's typed in the fields for the chosen lobe, and what entering it does.
//
// What's typed is a draft, until one of these ends it:
// - It's entered by Enter, by leaving its field, or by a mouse's press on the wood (`send`).
// - It's dropped when a lobe is chosen, since it mustn't go to another that's just as high
//   (`drop`).
// - It's dropped when the value that it was typed over changes (`drop_stale_draft`).
// - It's dropped by the key for Undo or Redo (`drop_in`).
import ./edits
import ./rules/cam { full_turn, in_mm, mm }
import ./rules/height { height_of }
import ./rules/lobes { Lobe }
import ./selection

pub table Field | label: Str | keypad: Literal {
  start         | "Start"    | "numeric"
  end           | "End"      | "numeric"
  height        | "Height"   | "decimal"
}

// Nothing but a draft is ever entered, so one that's dropped can't come back.
data Draft { field: Field, text: Text, typed_over: Text }

var draft: Draft? = none

fn lobe_value(field: Field) -> Text {
  lobe = selection.lobe else return ""
  match field {
    :start => "{lobe.start}"
    :end => "{lobe.end}"
    :height => in_mm(height_of(selection.wheel, lobe)).to_fixed(1)
  }
}

pub fn text_in(field: Field) -> Text {
  if @draft is some(draft) and draft.field == field { draft.text } else { lobe_value(field) }
}

pub fn set_draft(field: Field, text: Str) {
  @draft = Draft { field, text, typed_over: lobe_value(field) }
}

pub fn drop() { @draft = none }

// Returns whether the field was half typed. Text that's exactly the lobe's own value isn't.
pub fn drop_in(field: Field) -> Bool {
  was_half_typed = text_in(field) != lobe_value(field)
  if @draft?.field == field { drop() }
  was_half_typed
}

task drop_stale_draft {
  run while @draft is some(draft) and draft.typed_over != lobe_value(draft.field)

  drop()
}

pub fn send() {
  (some(Draft { field, text, .. }), some(lobe)) = (@draft.take(), selection.lobe) else return
  match field {
    :start => if entered_angle(text) is some(wanted) {
      edits.move_lobe(:start, wanted - lobe.start)
    }
    :end => if entered_angle(text) is some(wanted) { edits.move_lobe(:end, wanted - lobe.end) }
    :height => if entered_height(text) is some(wanted) { enter_height(wanted, lobe) }
  }
}

// The field rounds to a tenth. Going on to that tenth, however near it is, could recut the lobe. So
// the Height that's shown only chooses the lobe afresh, which takes away any notice.
fn enter_height(wanted: Size, lobe: Lobe) {
  if wanted == entered_height(lobe_value(:height)) {
    selection.choose_lobe_near(lobe.start)
  } else {
    edits.set_lobe_height(wanted)
  }
}

// An angle that's beyond the turn is as good as the turn's end, since a move is stopped before
// either.
fn entered_angle(text: Str) -> Int? { whole_number(text.trim(), full_turn) }

expect ["72", " +072 ", "-5", "999", "9".repeat(30)].map(it => entered_angle(it))
  == [72, 72, 0, 360, 360]

expect ["", " ", "-", "12.5", "x", "1e2", "1 2", "--5"].all(it => entered_angle(it) is none)

// Reads millimeters, to one decimal place at most. Some phones' keypads have a comma for the point.
fn entered_height(text: Str) -> Size? {
  entry = text.trim().replace(",", ".")
  (whole, fraction) = entry.cut('.')
  tenth = fraction else ""
  if tenth.size > 1 { return none }

  // Even as tenths, this is beyond any cam's edge.
  number = try whole_number("{whole}{tenth}", 1000)
  if tenth.is_empty() { number * mm } else { number * mm / 10 }
}

expect ["62", " +062.5 ", "62,5", "62.", ".5", "-62.5", "100.1"].map(it => entered_height(it))
  == [62_000, 62_500, 62_500, 62_000, 500, 0, 100_000]

expect entered_height("9".repeat(30)) == 1000 * mm

expect ["", ".", "-.", "x", "62.55", "62.50", "62.x", "6.2.", "6e1", "62 .", "62. 5", "1,000"].all(
  it => entered_height(it) is none
)

// Reads a whole number of any length, and brings it to between 0 and `most`.
fn whole_number(entry: Str, most: Int) -> Int? {
  digits = entry.strip_prefix("-") else entry.strip_prefix("+") else entry
  if digits.is_empty() or not digits.bytes.all(it => it.is_digit()) { return none }
  if entry.starts_with("-") { 0 } else { min(digits.to_int() else most, most) }
}
