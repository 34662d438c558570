// The bench's fields and buttons for the lobe that Move has chosen.
import icons { Icon }
import ../commands
import ../edits
import ../entries { Field }
import ../rules/moving { Obstacle }
import ../selection

table stop_notice(obstacle: Obstacle) -> Str {
  :plate       => "Stopped by the brass plate."
  :next_lobe   => "Stopped by the next lobe."
  :other_end   => "Stopped, since Start can’t pass End."
  :max_radius  => "Stopped, since wood can’t pass 70 mm."
  :min_radius  => "Stopped, since wood can’t pass 30 mm."
  :rest_radius => "Stopped, since a lobe can’t reach 40 mm."
}

// They're all drawn even for a blank, so that the lanes below don't shift from one cam to the next.
pub view LobeControls() {
  <fieldset class="lobe-controls" aria-label="The chosen lobe" disabled={selection.lobe is none}>
    for field in Field.all { <LobeField field={field}/> }
    <div class="buttons">
      <button class="small" on.click={edits.move_lobe(:body, -1)}>"Earlier"</button>
      <button class="small" on.click={edits.move_lobe(:body, 1)}>"Later"</button>
      <button class="small" on.click={edits.remove_lobe()}>
        <Icon name={icons.eraser}/>
        "Remove lobe"
      </button>
    </div>
  </fieldset>
  <p class="lobe-notice" role="status">
    if selection.lobe is none {
      "This cam is a blank, so there’s nothing to move."
    } else if selection.obstacle is some(obstacle) {
      {stop_notice(obstacle)}
    }
  </p>
}

view LobeField(field: Field) {
  // The browser's own undo would bring back old text, to be entered again as the field is left.
  <label>
    {field.label}
    <input
      inputmode={field.keypad}
      autocomplete="off"
      value={entries.text_in(field)}
      on.beforeinput={if event.input_type.starts_with("history") { event.prevent_default() }}
      on.input={entries.set_draft(field, value)}
      on.change={entries.send()}
      on.keydown={commands.hear_in(field, event)}
    />
  </label>
}
