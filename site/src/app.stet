// Joins the layers of two boreholes into a cross section.
import ./drawing/drawing { Drawing }

view Page() {
  <div class="app">
    <header class="top-bar">
      <hgroup>
        <h1>"Layers Between Two Boreholes"</h1>
        <p>"Decide which beds continue, and see the ground in between."</p>
      </hgroup>
    </header>
    <main>
      <section class="sheet" aria-label="Section"><Drawing/></section>
    </main>
  </div>
}
