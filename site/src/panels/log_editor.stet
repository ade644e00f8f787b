// Where one borehole is entered.
import icons { Icon }
import ../rules/borehole { Layer }
import ../rules/decisions { Side }
import ../rules/entries { Mistake }
import ../rules/meters
import ../rules/soil { Material }
import ../workspace
import ./layer_table { LayerTable }
import ./log_changes { attempt }
import ./material_fields { ColorSelect, FirmnessSelect, SoilSelect }
import ./paste_dialog { PasteDialog }
import ./typed_entry

pub view LogEditor(side: Side) {
  var is_pasting = false

  <HoleFields side={side}/>
  <LayerTable side={side}/>
  <NewLayerForm side={side}/>
  <button on.click={@is_pasting = true}>
    <Icon name={icons.clipboard_paste}/>"Paste from a spreadsheet"
  </button>
  if @is_pasting {
    <PasteDialog side={side} on.close={@is_pasting = false}/>
  }
}

view HoleFields(side: Side) {
  fn rename(text: Str) {
    typed_entry.enter(survey => {
      if text.is_blank() { fail Mistake { message: "A borehole needs a name." } }
      survey.rename(side, text.trim())
    })
  }

  hole = workspace.survey.hole(side)

  <div class="hole-fields">
    <label>"Name" <input maxlength="40" value={hole.name} on.change={rename(value)}/></label>
    <label>
      "Surface height (m)"
      <input
        value={meters.show(hole.surface_cm)}
        on.change={typed_entry.enter(survey => survey.set_surface(side, entries.height(value)))}
      />
    </label>
    <label>
      "Holes apart (m)"
      <input
        inputmode="decimal"
        value={meters.show(workspace.survey.distance_cm)}
        on.change={typed_entry.enter(survey => survey.distance_cm = entries.distance(value))}
      />
    </label>
  </div>
}

view NewLayerForm(side: Side) {
  var base = ""
  var material = Material { soil: :clay, color: :brown, firmness: :firm }
  var speed = ""
  var problem: Text? = none

  task forget_problem {
    restart on workspace.survey
    @problem = none
  }

  fn add() {
    (base_text, chosen, speed_text) = (@base, @material, @speed)
    @problem = attempt(survey => survey.add_layer(side, Layer {
      base_cm: entries.depth(base_text),
      material: chosen,
      speed: entries.speed(speed_text),
    }))

    if @problem is none { (@base, @speed) = ("", "") }
    Window.focus("new-base")
  }

  <form class="new-layer" aria-label="New layer" on.submit={add()}>
    <h2>"Add a layer"</h2>
    <label>
      "Base (m)" <input id="new-base" inputmode="decimal" autocomplete="off" value={edit @base}/>
    </label>
    <label>"Soil" <SoilSelect material={@material} on.choose={@material = value}/></label>
    <label>"Color" <ColorSelect material={@material} on.choose={@material = value}/></label>
    <label>"Firmness" <FirmnessSelect material={@material} on.choose={@material = value}/></label>
    <label>"Vs (m/s)" <input inputmode="numeric" autocomplete="off" value={edit @speed}/></label>
    if @problem is some(message) { <p class="alert danger" role="alert">{message}</p> }
    <div class="submit">
      <small class="muted">
        "The base is the depth where it ends. A depth inside another layer divides that one."
      </small>
      <button class="primary"><Icon name={icons.plus}/>"Add layer"</button>
    </div>
  </form>
}
