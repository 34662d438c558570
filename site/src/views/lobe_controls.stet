// The bench's fields and buttons for the lobe that Move has chosen.
import icons { Icon }
import ../layout
import ../rules/cam { Radius, full_turn, in_mm, mm }
import ../rules/height { height_of }
import ../rules/moving { Grip, Obstacle }
import ../workshop

table stop_notice(obstacle: Obstacle) -> Str {
  :plate       => "Stopped by the brass plate."
  :next_lobe   => "Stopped by the next lobe."
  :other_end   => "Stopped, since Start can’t pass End."
  :max_radius  => "Stopped, since wood can’t pass 70 mm."
  :min_radius  => "Stopped, since wood can’t pass 30 mm."
  :rest_radius => "Stopped, since a lobe can’t reach 40 mm."
}

// They're all drawn even for a blank, so that the lanes below stay under the pointer.
pub view LobeControls() {
  <fieldset class="lobe-controls" aria-label="The chosen lobe" disabled={workshop.lobe is none}>
    <EndField label="Start" grip={:start} degrees={workshop.lobe?.start} key={workshop.drive}/>
    <EndField label="End" grip={:end} degrees={workshop.lobe?.end} key={workshop.drive}/>
    <HeightField
      height={workshop.lobe.map(it => height_of(workshop.wheel, it))}
      key={workshop.choice_count}
    />
    <div class="buttons">
      <button class="small" on.click={workshop.move_lobe(:body, -1)}>"Earlier"</button>
      <button class="small" on.click={workshop.move_lobe(:body, 1)}>"Later"</button>
      <button class="small" on.click={workshop.remove_lobe()}>
        <Icon name={icons.eraser}/>
        "Remove lobe"
      </button>
    </div>
  </fieldset>
  <p class="lobe-notice" role="status">
    if workshop.lobe is none {
      "This cam is a blank, so there’s nothing to move."
    } else if workshop.obstacle is some(obstacle) {
      {stop_notice(obstacle)}
    }
  </p>
}

// Once its handler has run, the field goes back to showing where the end really is.
view EndField(label: Str, grip: Grip, degrees: Int?) {
  fn enter(text: Str) {
    layout.hold_for_entry()
    (some(now), some(wanted)) = (degrees, entered_angle(text)) else return
    workshop.move_lobe(grip, wanted - now)
  }

  <label>
    {label}
    <input
      inputmode="numeric"
      autocomplete="off"
      value={degrees.map(it => "{it}") else ""}
      on.change={enter(value)}
    />
  </label>
}

// Two lobes can be just as high, so its key is what keeps a half-typed entry from going to the
// next.
view HeightField(height: Radius?) {
  fn enter(text: Str) {
    layout.hold_for_entry()
    if entered_height(text) is some(wanted) { workshop.set_lobe_height(wanted) }
  }

  <label>
    "Height"
    <input
      inputmode="decimal"
      autocomplete="off"
      value={height.map(it => in_mm(it).to_fixed(1)) else ""}
      on.change={enter(value)}
    />
  </label>
}

// An angle that's beyond the turn is as good as the turn's end, since a move is stopped before
// either.
fn entered_angle(text: Str) -> Int? { whole_number(text.trim(), full_turn) }

expect ["72", " +072 ", "-5", "999", "9".repeat(30)].map(it => entered_angle(it))
  == [72, 72, 0, 360, 360]

expect ["", " ", "-", "12.5", "x", "1e2", "1 2", "--5"].all(it => entered_angle(it) is none)

// Reads millimeters, to one decimal place at most. Some phones' keypads have a comma for the point.
fn entered_height(text: Str) -> Size? {
  entry = text.trim().replace(",", ".")
  (whole, fraction) = entry.cut('.')
  tenth = fraction else ""
  if tenth.size > 1 { return none }

  // Even as tenths, this is beyond any cam's edge.
  number = try whole_number("{whole}{tenth}", 1000)
  if tenth.is_empty() { number * mm } else { number * mm / 10 }
}

expect ["62", " +062.5 ", "62,5", "62.", ".5", "-62.5", "100.1"].map(it => entered_height(it))
  == [62_000, 62_500, 62_500, 62_000, 500, 0, 100_000]

expect entered_height("9".repeat(30)) == 1000 * mm

expect ["", ".", "-.", "x", "62.55", "62.50", "62.x", "6.2.", "6e1", "62 .", "62. 5", "1,000"].all(
  it => entered_height(it) is none
)

// Reads a whole number of any length, and brings it to between 0 and `most`.
fn whole_number(entry: Str, most: Int) -> Int? {
  digits = entry.strip_prefix("-") else entry.strip_prefix("+") else entry
  if digits.is_empty() or not digits.bytes.all(it => it.is_digit()) { return none }
  if entry.starts_with("-") { 0 } else { min(digits.to_int() else most, most) }
}
