import widgets/tooltips { Tooltips }
import ./views/stage { Stage }
import ./views/transport { Transport }

view Page() {
  <div class="page">
    <header><h1>"Cams for a Kiss"</h1></header>
    <main>
      <section class="panel theater" aria-label="The toy">
        <Stage/>
        <Transport/>
      </section>
    </main>
    <Tooltips/>
  </div>
}
