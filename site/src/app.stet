import widgets/tooltips { Tooltips }
import ./views/bench { Bench }
import ./views/stage { Stage }
import ./views/transport { Transport }

view Page() {
  <div class="page">
    <header><h1>"Cams for a Kiss"</h1></header>
    <main>
      <section class="panel theater" aria-label="The toy">
        <Stage/>
        <Transport/>
      </section>
      <section class="panel workbench" aria-label="The workbench"><Bench/></section>
    </main>
    <Tooltips/>
  </div>
}
