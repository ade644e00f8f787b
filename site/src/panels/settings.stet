// The controls that tune the suggestions.
import ../history
import ../rules/first_rock { Reason }
import ../rules/survey { Landmark, Settings }
import ../words
import ../workspace

pub view SettingsPanel() {
  settings = workspace.survey.settings
  decisions = workspace.survey.decisions

  <section class="settings" aria-label="Suggestions">
    <h2>"Tune the suggestions"</h2>
    <Slider
      label="Least match to suggest"
      percent={settings.least_match}
      low={0}
      high={100}
      on.slide={workspace.slide(Settings { ..workspace.survey.settings, least_match: value })}
    />
    <Slider
      label="Weight of position"
      percent={settings.position_weight}
      low={0}
      high={100}
      on.slide={workspace.slide(Settings { ..workspace.survey.settings, position_weight: value })}
    />
    <Slider
      label="Reach of tapering layers"
      percent={settings.reach}
      low={55}
      high={95}
      on.slide={workspace.slide(Settings { ..workspace.survey.settings, reach: value })}
    />
    <FirstRockBox/>
    <p class="row">
      <span class="muted tally">
        "{decisions.pins.size.with_noun("pin", "pins")} and {decisions.cuts.size.with_noun("cut", "cuts")}, which every suggestion keeps."
      </span>
      <ReleaseAll/>
    </p>
  </section>
}

view FirstRockBox() {
  fn always_join(landmark: Landmark?) {
    workspace.change(survey => survey.settings.always_join = landmark)
  }

  <div class="first-rock">
    <label>
      <input
        type="checkbox"
        checked={workspace.survey.settings.always_join == :first_rock}
        on.change={always_join(if checked { :first_rock } else { none })}
      />
      "Join the first rock"
    </label>
    if first_rock.join(workspace.survey) is :refused(reason) {
      <p role="status">{explain(reason)}</p>
    }
  </div>
}

fn explain(reason: Reason) -> Text {
  survey = workspace.survey
  match reason {
    :no_rock_in_either => "Neither hole has rock."
    :no_rock_in(side) => "{survey.hole(side).name} has no rock."
    :cut => "You cut the connection between the first rocks."
    :crosses(pin) => "Joining the first rocks would cross your pin from {words.link(survey, pin)}."
  }
}

view ReleaseAll() {
  decisions = workspace.survey.decisions

  <button
    class="small end"
    disabled={decisions.pins.is_empty() and decisions.cuts.is_empty()}
    on.click={workspace.release_all()}
  >
    "Release all"
  </button>
}

view Slider(label: Str, percent: Int, low: Int, high: Int, on.slide: Int) {
  <label class="slider">
    <span>{label}</span>
    <input
      type="range"
      aria-label={label}
      min={low}
      max={high}
      value={percent}
      on.input={on.slide(value)}
      on.change={history.stop_sliding()}
    />
    <span class="number">"{percent}%"</span>
  </label>
}
