import ./views/skyline { Skyline }
import ./views/underground { Underground }

view Page() {
  <div class="organ dark">
    <header><h1>"Hydrant Street Organ"</h1></header>
    <main><Skyline/><Underground/></main>
  </div>
}
