// The bench's fields and buttons for the lobe that Move has chosen.
import icons { Icon }
import ../rules/cam { full_turn }
import ../rules/moving { Grip, Obstacle }
import ../workshop

table stop_notice(obstacle: Obstacle) -> Str {
  :plate     => "Stopped by the brass plate."
  :next_lobe => "Stopped by the next lobe."
  :other_end => "Stopped, since Start can’t pass End."
  :max_radius => "Stopped, since wood can’t pass 70 mm."
  :min_radius => "Stopped, since wood can’t pass 30 mm."
  :rest_radius => "Stopped, since a lobe can’t reach 40 mm."
}

// They're all drawn even for a blank, so that the lanes below stay under the pointer.
pub view LobeControls() {
  <fieldset class="lobe-controls" aria-label="The chosen lobe" disabled={workshop.lobe is none}>
    <EndField label="Start" grip={:start} degrees={workshop.lobe?.start} key={workshop.drive}/>
    <EndField label="End" grip={:end} degrees={workshop.lobe?.end} key={workshop.drive}/>
    <div class="buttons">
      <button class="small" on.click={workshop.move_lobe(:body, -1)}>"Earlier"</button>
      <button class="small" on.click={workshop.move_lobe(:body, 1)}>"Later"</button>
      <button class="small" on.click={workshop.remove_lobe()}>
        <Icon name={icons.eraser}/>
        "Remove lobe"
      </button>
    </div>
  </fieldset>
  <p class="lobe-notice" role="status">
    if workshop.lobe is none {
      "This cam is a blank, so there’s nothing to move."
    } else if workshop.obstacle is some(obstacle) {
      {stop_notice(obstacle)}
    }
  </p>
}

// Once its handler has run, the field goes back to showing where the end really is.
view EndField(label: Str, grip: Grip, degrees: Int?) {
  fn enter(text: Str) {
    (some(now), some(wanted)) = (degrees, entered_angle(text)) else return
    workshop.move_lobe(grip, wanted - now)
  }

  <label>
    {label}
    <input
      inputmode="numeric"
      autocomplete="off"
      value={degrees.map(it => "{it}") else ""}
      on.change={enter(value)}
    />
  </label>
}

// Reads a whole number of any length. One that's beyond the turn is as good as the turn's end,
// since a move is stopped before either.
fn entered_angle(text: Str) -> Int? {
  entry = text.trim()
  digits = entry.strip_prefix("-") else entry.strip_prefix("+") else entry
  if digits.is_empty() or not digits.bytes.all(it => it.is_digit()) { return none }
  if entry.starts_with("-") { 0 } else { min(digits.to_int() else full_turn, full_turn) }
}

expect ["72", " +072 ", "-5", "999", "9".repeat(30)].map(it => entered_angle(it))
  == [72, 72, 0, 360, 360]

expect ["", " ", "-", "12.5", "x", "1e2", "1 2", "--5"].all(it => entered_angle(it) is none)
