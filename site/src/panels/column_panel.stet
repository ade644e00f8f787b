// The interpolated column, as figures and as a log.
import extra/data_table
import ../probe
import ../rules/column { Column, Row }
import ../rules/decisions { Side }
import ../rules/entries
import ../rules/guesses
import ../rules/meters
import ../rules/profile
import ../rules/vs30 { Note, Vs30 }
import ../words
import ../workspace
import ./parts { Swatch, one_page }

pub view ColumnPanel() {
  <PointPicker/>
  <Figures column={probe.ground}/>
  <Layers column={probe.ground}/>
  <p class="muted">
    "This is an estimate from two holes, and not a log. Each bed is described as it was in the nearer "
    "hole that has it, and the column ends where the drilling did."
  </p>
}

view PointPicker() {
  var problem: Text? = none

  fn enter(text: Str) {
    @problem = none
    probe.move_to(entries.offset(text, workspace.survey.distance_cm)) catch mistake {
      @problem = mistake.message
    }
  }

  task forget_problem {
    restart on probe.offset_cm
    @problem = none
  }

  <div class="point-picker">
    <label>
      "Meters from {workspace.survey.left.name}"
      <input inputmode="decimal" value={meters.show(probe.offset_cm)} on.change={enter(value)}/>
    </label>
    <input
      type="range"
      aria-label="Point, in centimeters"
      min="0"
      max={workspace.survey.distance_cm}
      value={probe.offset_cm}
      on.input={probe.move_to(value)}
    />
  </div>
  if @problem is some(message) { <p class="alert danger" role="alert">{message}</p> }
}

view Figures(column: Column) {
  (survey, section) = (workspace.survey, workspace.section)
  average = vs30.of(column)

  <dl class="figures">
    <div><dt>"Ground height"</dt><dd>{length(column.surface_cm)}</dd></div>
    <div>
      <dt>"Soft or loose soil"</dt>
      <dd>{length(column.soft_thickness())}</dd>
      if guesses.other_soft_soil(survey, section, column) is some(other) {
        <dd class="guess">{by_descriptions(other.side, length(other.figure))}</dd>
      }
    </div>
    <div>
      <dt>"Depth to first rock"</dt>
      <dd>{rock_depth(column.depth_to_rock())}</dd>
      if guesses.tapering_rock(survey, column) is some(logged) {
        <dd class="guess">
          "Tapering from {survey.hole(logged.side).name}, logged at {length(logged.top_cm)}"
        </dd>
      }
      if guesses.other_rock(survey, section, column) is some(other) {
        <dd class="guess">{by_descriptions(other.side, rock_depth(other.figure))}</dd>
      }
    </div>
    <div class="vs30">
      <dt>"Vs30"</dt>
      <dd>{words.vs30_figure(average.speed())}</dd>
      for note in vs30_notes(average, column) key note.text {
        <dd class="{note.kind.name}">{note.text}</dd>
      }
    </div>
    <div class="site-class">
      <dt>"Site class (by Vs30 alone)"</dt>
      <dd>{words.site_class(average.site_class())}</dd>
    </div>
  </dl>
}

fn vs30_notes(average: Vs30, column: Column) -> List<Note> {
  survey = workspace.survey

  // With no speeds there's no class to compare, and no strip that needs the stations worked out.
  holes = if survey.has_speeds() { profile.at_holes(workspace.stations) } else { none }
  guess = guesses.other_vs30(survey, workspace.section, column)
    .map(other => by_descriptions(other.side, words.vs30_figure(other.figure)))
  average.notes(holes, guess)
}

fn length(centimeters: Int) -> Text { "{meters.show(centimeters)} m" }

fn rock_depth(depth_cm: Int?) -> Text { length(depth_cm else return "Not reached") }

fn by_descriptions(side: Side, figure: Str) -> Text {
  "By {workspace.survey.hole(side).name}'s descriptions: {figure}"
}

const columns = [
  data_table.column("material", "Layer", has_data: false),
  data_table.column("top_cm", "Top (m)", sortable: false),
  data_table.column("base_cm", "Base (m)", sortable: false),
  data_table.column("thickness", "Thick (m)", numeric: true, has_data: false),
  data_table.column("speed", "Vs (m/s)", numeric: true, has_data: false),
]

view Layers(column: Column) {
  live table = data_table.table(column.rows, row => "{row.top_cm}", columns, one_page)

  <data_table.Table
    table={@table}
    label="Interpolated column"
    class="column"
    cards={false}
    empty="There are no layers at this point."
  >
    view cell(row, field) {
      match field {
        "material" => <LayerName row={row} column={column}/>
        "top_cm" => "{meters.show(row.top_cm)}"
        "base_cm" => "{meters.show(row.base_cm)}"
        "speed" => "{entries.show_speed(column.speed_of(row))}"
        else => "{meters.show(row.thickness())}"
      }
    }
  </data_table.Table>
}

view LayerName(row: Row, column: Column) {
  hole = workspace.survey.hole(row.source.side)

  <div class="layer-name">
    <Swatch material={row.material}/>
    <span>
      "{row.material.description()} "
      <small>
        if row.is_tapering { "tapering from {hole.name}" } else { "as in {hole.name}" }
      </small>
      if hole.log.speed(row.source.layer) is none and column.speed_of(row) is not none {
        " "<small>"speed from {workspace.survey.hole(row.source.side.other()).name}"</small>
      }
      if guesses.swollen_from(workspace.survey, workspace.section, row) is some(logged_cm) {
        " "<small class="guess">"logged only {length(logged_cm)} thick"</small>
      }
    </span>
  </div>
}
