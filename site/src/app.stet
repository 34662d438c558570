import widgets/dialog
import widgets/toasts { ToastList }
import widgets/tooltips { Tooltips }
import ./changeover
import ./commands
import ./views/bench { Bench }
import ./views/brief { Brief }
import ./views/caption { Caption }
import ./views/extras { Extras }
import ./views/incident_list { IncidentList }
import ./views/loan { LoanNotice }
import ./views/playbill { Playbill }
import ./views/stage { Stage }
import ./views/timing { Timing }
import ./views/transport { Transport }
import ./workshop

// Each of these drops any cams that are borrowed, so it's reached only by the action that asks.
claim never uses workshop.open except [changeover.go_to]
claim never uses workshop.borrow except [changeover.go_to]
claim never uses workshop.give_back except [changeover.go_to]

view Page() {
  <div class="page" on.keydown={commands.hear(event)}>
    <header>
      <h1>"Cams for a Kiss"</h1>
      <Playbill/>
      <Extras/>
    </header>
    <LoanNotice/>
    <main class.with-move={workshop.tool == :move}>
      <section class="panel brief" aria-label="The scene"><Brief/></section>
      <section class="panel theater" aria-label="The toy">
        <Stage/>
        <Caption/>
        <Transport/>
      </section>
      <section class="panel workbench" aria-label="The workbench"><Bench/></section>
      <section class="panel replay" aria-label="Replay"><IncidentList/></section>
      <section class="panel timing" aria-label="Timing"><Timing/></section>
    </main>
    <dialog.ConfirmDialog/>
    <Tooltips/>
    <ToastList/>
  </div>
}
