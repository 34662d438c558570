import widgets/dialog { Dialog }
import widgets/shortcuts
import ../commands

pub view Help(on.close) {
  <Dialog aria-label="How it works" on.close={on.close()}>
    <div class="stack">
      <header class="row">
        <h2>"How it works"</h2>
        <button class="end" on.click={on.close()}>"Close"</button>
      </header>
      <p>
        "A cam is a shaped wheel that lifts a rod as it turns. Six of them share this shaft, and "
        "each goes round exactly once in a performance. You draw their outlines."
      </p>
      <ul>
        <li>"A kiss counts only if the lips meet before anything else collides."</li>
        <li>
          "A steep rise jams the crank, and a sudden drop makes a rod bounce. So can a sharp crest, "
          "even one that Shape left. Sand rounds it off."
        </li>
        <li>"The roller skips a notch that’s too narrow for it."</li>
        <li>
          "Hats fall at a touch. The waists are sprung, so leaning in too far does no harm in itself."
        </li>
        <li>"The brass plate can’t be carved, so the sweethearts always begin apart."</li>
      </ul>
      <p>
        "With the focus on a cam, ← and → move its roller, and ↑ and ↓ carve there. Past a jam, a "
        "chisel goes on in the roller’s place."
      </p>
      <p>
        "Move makes a lobe happen earlier or later. A lobe is an unbroken run of wood that’s all "
        "over 40 mm, or all under it. Press one on the cam or in any lane, and drag to slide it, "
        "with any that touch it. To slide just one side, drag a handle, or enter a Start or an End. "
        "It stops at the plate, or a degree short of the next lobe. With Move, ← and → on the cam "
        "choose a lobe, ↑ slides it later, and ↓ earlier."
      </p>
      <p>
        "A lobe’s Height is how far its crest is from the shaft, in millimeters, to one decimal "
        "place. Enter another, and all of the lobe goes up or down by the same amount. Toward 40 mm "
        "its ends draw in, and two humps may part. Away from 40 mm they spread out in gentle ramps, "
        "as far as the plate and the next lobe leave room. It keeps to its own side of 40 mm, from "
        "40.1 to 70, or from 30 to 39.9."
      </p>
      <shortcuts.Sheet commands={commands.all}/>
    </div>
  </Dialog>
}
