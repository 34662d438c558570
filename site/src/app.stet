import icons { Icon }
import widgets/toasts { ToastList }
import widgets/tooltips { Tooltips }
import ./sharing
import ./shelf
import ./views/bench { Bench }
import ./views/brief { Brief }
import ./views/caption { Caption }
import ./views/incident_list { IncidentList }
import ./views/loan { LoanNotice }
import ./views/playbill { Playbill }
import ./views/stage { Stage }
import ./views/timing { Timing }
import ./views/transport { Transport }

view Page() {
  <div class="page">
    <header>
      <h1>"Cams for a Kiss"</h1>
      <Playbill/>
      <div class="extras">
        <button
          class="icon ghost"
          aria-label="Mute"
          data-tip="Mute"
          aria-pressed={shelf.is_muted}
          on.click={shelf.toggle_sound()}
        >
          <Icon name={if shelf.is_muted { icons.volume_x } else { icons.volume_2 }}/>
        </button>
        <button
          class="icon ghost"
          aria-label="Copy a link to this toy"
          data-tip="Copy a link to this toy"
          on.click={sharing.copy_link()}
        >
          <Icon name={icons.share_2}/>
        </button>
      </div>
    </header>
    <LoanNotice/>
    <main>
      <section class="panel brief" aria-label="The scene"><Brief/></section>
      <section class="panel theater" aria-label="The toy">
        <Stage/>
        <Caption/>
        <Transport/>
      </section>
      <section class="panel workbench" aria-label="The workbench"><Bench/></section>
      <section class="panel replay" aria-label="Replay"><IncidentList/></section>
      <section class="panel timing" aria-label="Timing"><Timing/></section>
    </main>
    <Tooltips/>
    <ToastList/>
  </div>
}
