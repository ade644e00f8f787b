// The tabs beside the drawing.
import widgets/tabs
import ../rules/decisions { Side }
import ../workspace
import ./column_panel { ColumnPanel }
import ./connections { Connections }
import ./log_editor { LogEditor }
import ./parts { EndsInView }
import ./settings { SettingsPanel }
import ./typed_entry { Refusal }

pub type Tab = connections | column | log(Side)

const all_tabs = [Tab.connections, :column, :log(:left), :log(:right)]

var shown = Tab.connections

pub fn show(tab: Tab) { @shown = tab }

pub view SidePanel() {
  <div class="side-panel">
    <tabs.Tabs
      id="panel"
      aria-label="Details"
      items={all_tabs}
      selected={@shown}
      on.select={show(value)}
    >
      view label(tab) {
        if tab is :log(_) { <EndsInView text={title(tab)}/> } else { <span>{title(tab)}</span> }
      }
    </tabs.Tabs>
    <tabs.Panel id="panel">
      match @shown {
        :connections => {
          <Connections/>
          <SettingsPanel/>
        }
        :column => <ColumnPanel/>
        :log(side) => <LogEditor side={side} key={side}/>
      }
    </tabs.Panel>
    <Refusal/>
  </div>
}

fn title(tab: Tab) -> Text {
  match tab {
    :connections => "Connections"
    :column => "Column"
    :log(side) => "Log {workspace.survey.hole(side).name}"
  }
}
