// The tabs beside the drawing.
import widgets/tabs
import ./connections { Connections }
import ./settings { SettingSliders }

pub type Tab = connections

var shown = Tab.connections

pub fn show(tab: Tab) { @shown = tab }

pub view SidePanel() {
  <div class="side-panel">
    <tabs.Tabs
      id="panel"
      aria-label="Details"
      items={Tab.all}
      selected={@shown}
      on.select={show(value)}
    >
      view label(tab) { "Connections" }
    </tabs.Tabs>
    <tabs.Panel id="panel">
      <Connections/>
      <SettingSliders/>
    </tabs.Panel>
  </div>
}
