// The tabs beside the drawing.
import widgets/tabs
import ./column_panel { ColumnPanel }
import ./connections { Connections }
import ./settings { SettingSliders }

pub type Tab = connections | column

var shown = Tab.connections

pub fn show(tab: Tab) { @shown = tab }

pub view SidePanel() {
  <div class="side-panel">
    <tabs.Tabs
      id="panel"
      aria-label="Details"
      items={Tab.all}
      selected={@shown}
      on.select={show(value)}
    >
      view label(tab) { {title(tab)} }
    </tabs.Tabs>
    <tabs.Panel id="panel">
      match @shown {
        :connections => {
          <Connections/>
          <SettingSliders/>
        }
        :column => <ColumnPanel/>
      }
    </tabs.Panel>
  </div>
}

fn title(tab: Tab) -> Text {
  match tab {
    :connections => "Connections"
    :column => "Column"
  }
}
