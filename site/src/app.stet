import widgets/toasts { ToastList }
import widgets/tooltips { Tooltips }
import ./commands
import ./views/bench { Bench }
import ./views/brief { Brief }
import ./views/caption { Caption }
import ./views/extras { Extras }
import ./views/incident_list { IncidentList }
import ./views/loan { LoanNotice }
import ./views/playbill { Playbill }
import ./views/stage { Stage }
import ./views/timing { Timing }
import ./views/transport { Transport }

view Page() {
  <div class="page" on.keydown={commands.hear(event)}>
    <header>
      <h1>"Cams for a Kiss"</h1>
      <Playbill/>
      <Extras/>
    </header>
    <LoanNotice/>
    <main>
      <section class="panel brief" aria-label="The scene"><Brief/></section>
      <section class="panel theater" aria-label="The toy">
        <Stage/>
        <Caption/>
        <Transport/>
      </section>
      <section class="panel workbench" aria-label="The workbench"><Bench/></section>
      <section class="panel replay" aria-label="Replay"><IncidentList/></section>
      <section class="panel timing" aria-label="Timing"><Timing/></section>
    </main>
    <Tooltips/>
    <ToastList/>
  </div>
}
