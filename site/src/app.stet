import widgets/tooltips { Tooltips }
import ./views/bench { Bench }
import ./views/brief { Brief }
import ./views/caption { Caption }
import ./views/incident_list { IncidentList }
import ./views/playbill { Playbill }
import ./views/stage { Stage }
import ./views/transport { Transport }

view Page() {
  <div class="page">
    <header>
      <h1>"Cams for a Kiss"</h1>
      <Playbill/>
    </header>
    <main>
      <section class="panel brief" aria-label="The scene"><Brief/></section>
      <section class="panel theater" aria-label="The toy">
        <Stage/>
        <Caption/>
        <Transport/>
      </section>
      <section class="panel workbench" aria-label="The workbench"><Bench/></section>
      <section class="panel replay" aria-label="Replay"><IncidentList/></section>
    </main>
    <Tooltips/>
  </div>
}
