// The controls that play a performance, and step through it.
import icons { Icon }
import ../playback

pub view Transport() {
  <div class="transport">
    <button class="primary" on.click={playback.toggle()}>
      if playback.is_playing {
        <Icon name={icons.pause}/>
        "Pause"
      } else {
        <Icon name={icons.play}/>
        "Turn the crank"
      }
    </button>
    <button
      class="icon"
      aria-label="Previous frame"
      data-tip="Previous frame"
      disabled={playback.frame == 0}
      on.click={playback.step(-1)}
    >
      <Icon name={icons.chevron_left}/>
    </button>
    <button
      class="icon"
      aria-label="Next frame"
      data-tip="Next frame"
      disabled={playback.is_at_end}
      on.click={playback.step(1)}
    >
      <Icon name={icons.chevron_right}/>
    </button>
    <input
      type="range"
      aria-label="Crank angle"
      min="0"
      max="360"
      value={playback.frame}
      on.input={playback.seek(value)}
    />
    <span class="angle">"{playback.frame}°"</span>
  </div>
}
