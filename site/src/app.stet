// Joins the layers of two boreholes into a cross section.
import widgets/toasts
import widgets/tooltips
import ./drawing/drawing { Drawing }
import ./panels/inspector { Inspector }
import ./panels/side_panel { SidePanel }
import ./toolbar { Toolbar }

view Page() {
  <div class="app">
    <header class="top-bar">
      <hgroup>
        <h1>"Layers Between Two Boreholes"</h1>
        <p>"Decide which beds continue, and see the ground in between."</p>
      </hgroup>
      <Toolbar/>
    </header>
    <main>
      <div class="sheet">
        <div class="canvas"><Drawing/></div>
        <Inspector/>
      </div>
      <SidePanel/>
    </main>
    <toasts.ToastList/>
    <tooltips.Tooltips/>
  </div>
}
