import widgets/tooltips
import ./views/skyline { Skyline }
import ./views/step_grid { StepGrid }
import ./views/underground { Underground }

view Page() {
  <div class="organ dark">
    <header><h1>"Hydrant Street Organ"</h1></header>
    <main>
      <section class="street" aria-label="Street and pipes">
        <div class="scroller"><div class="scene"><Skyline/><Underground/></div></div>
      </section>
      <section class="score" aria-label="Step grid">
        <div class="scroller"><StepGrid/></div>
      </section>
    </main>
    <tooltips.Tooltips/>
  </div>
}
