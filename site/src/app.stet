import widgets/dialog
import widgets/toasts { ToastList }
import widgets/tooltips { Tooltips }

// The state's files import each other. With this one first, shelf.stet starts before those whose
// vars begin from what it has saved.
import ./workshop

import ./changeover
import ./commands
import ./layout { Panel }
import ./pointer
import ./selection
import ./views/bench { Bench }
import ./views/brief { Brief }
import ./views/caption { Caption }
import ./views/extras { Extras }
import ./views/incident_list { IncidentList }
import ./views/loan { LoanNotice }
import ./views/playbill { Playbill }
import ./views/stage { Stage }
import ./views/timing { Timing }
import ./views/transport { Transport }

// Each of these drops any cams that are borrowed, so it's reached only by the action that asks.
claim never uses workshop.open except [changeover.go_to]
claim never uses workshop.borrow except [changeover.go_to]
claim never uses workshop.give_back except [changeover.go_to]

view Page() {
  // In the middle of a stroke or a drag, the wheel or a key would scroll the wood away from the
  // tool.
  <div
    class="page"
    class.locked={layout.is_locked}
    on.keydown={
      if pointer.is_at_work { event.prevent_default() }
      commands.hear(event)
    }
    on.wheel={if pointer.is_at_work { event.prevent_default() }}
  >
    <header>
      <h1>"Cams for a Kiss"</h1>
      <Playbill/>
      <Extras/>
    </header>
    <LoanNotice/>
    <main class.with-move={selection.tool == :move}>
      <Section panel={:brief}><Brief/></Section>
      <Section panel={:theater}>
        <Stage/>
        <Caption/>
        <Transport/>
      </Section>
      <Section panel={:workbench}><Bench/></Section>
      <Section panel={:replay}><IncidentList/></Section>
      <Section panel={:timing}><Timing/></Section>
    </main>
    <dialog.ConfirmDialog/>
    <Tooltips/>
    <ToastList/>
  </div>
}

view Section(panel: Panel, children: view()) {
  <section
    class="panel {panel.name}"
    aria-label={panel.label}
    style.height={if layout.locked_height(panel) is some(pixels) { "{pixels}px" } else { "auto" }}
  >
    children()
  </section>
}
