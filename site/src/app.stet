// Joins the layers of two boreholes into a cross section.
import widgets/toasts
import widgets/tooltips
import ./commands
import ./drawing/drawing { Drawing }
import ./help { Help }
import ./panels/inspector { Inspector }
import ./panels/side_panel { SidePanel }
import ./toolbar { Toolbar }
import ./workspace

view Page() {
  <div class="app" on.keydown={commands.press(event)}>
    <header class="top-bar">
      <hgroup>
        <h1>"Layers Between Two Boreholes"</h1>
        <p>"Decide which beds continue, and see the ground in between."</p>
      </hgroup>
      <Toolbar/>
    </header>
    if workspace.is_unreadable {
      <p class="alert warning" role="alert">
        "The section that was kept in this browser couldn't be read, so this is an example."
      </p>
    }
    <main>
      <div class="sheet">
        <div class="canvas"><Drawing/></div>
        <Inspector/>
      </div>
      <SidePanel/>
    </main>
    <Help/>
    <toasts.ToastList/>
    <tooltips.Tooltips/>
  </div>
}
