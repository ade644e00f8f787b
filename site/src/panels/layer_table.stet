// A borehole's layers, each of which can be corrected in place.
import fields
import icons { Icon }
import extra/data_table
import ../double_click
import ../rules/borehole { Speed }
import ../rules/decisions { Side }
import ../rules/entries
import ../rules/meters
import ../rules/soil { Material }
import ../workspace
import ./log_changes { remove_layer }
import ./material_fields { ColorSelect, FirmnessSelect, SoilSelect }
import ./parts { Swatch, one_page }
import ./typed_entry

data Entry { index: Size, base_cm: Int, material: Material, speed: Speed? }

Entry is fields.Fields

const columns = [
  data_table.column("base", "Base (m)", has_data: false),
  data_table.column("soil", "Soil", has_data: false),
  data_table.column("color", "Color", has_data: false),
  data_table.column("firmness", "Firmness", has_data: false),
  data_table.column("vs", "Vs (m/s)", has_data: false),
  data_table.actions_column("Remove", width: 48),
]

pub view LayerTable(side: Side) {
  live log = workspace.survey.hole(side).log
  live rows = List.filled_by(@log.size(), index => Entry {
    index,
    base_cm: @log.base(index),
    material: @log.material(index),
    speed: @log.speed(index),
  })

  live table = data_table.table(@rows, entry => "{entry.index}", columns, one_page)

  fn move_base(index: Size, text: Str) {
    typed_entry.enter(survey => survey.move_base(side, index, entries.depth(text)))
  }

  <data_table.Table
    table={@table}
    label="Layers"
    class="log"
    cards={false}
    empty="No layers yet. Add them from the ground down."
  >
    view cell(entry, field) {
      <Cell side={side} entry={entry} field={field} on.base={move_base(entry.index, value)}/>
    }
  </data_table.Table>
}

view Cell(side: Side, entry: Entry, field: Str, on.base: Text) {
  fn describe(material: Material) {
    workspace.change(survey => survey.describe(side, entry.index, material))
  }

  fn set_speed(text: Str) {
    typed_entry.enter(survey => survey.set_speed(side, entry.index, entries.speed(text)))
  }

  layer = "layer {entry.index + 1}"
  material = entry.material

  match field {
    "base" => <div class="layer-name">
      <Swatch material={material}/>
      <input
        aria-label="Base of {layer}"
        inputmode="decimal"
        value={meters.show(entry.base_cm)}
        on.change={on.base(value)}
      />
    </div>
    "soil" => <SoilSelect
      aria-label="Soil of {layer}"
      material={material}
      on.choose={describe(value)}
    />
    "color" => <ColorSelect
      aria-label="Color of {layer}"
      material={material}
      on.choose={describe(value)}
    />
    "firmness" => <FirmnessSelect
      aria-label="Firmness of {layer}"
      material={material}
      on.choose={describe(value)}
    />
    "vs" => <div class="speed">
      <input
        aria-label="Speed of {layer}"
        inputmode="numeric"
        value={entries.show_speed(entry.speed)}
        on.change={set_speed(value)}
      />
    </div>
    else => <RemoveButton side={side} index={entry.index}/>
  }
}

view RemoveButton(side: Side, index: Size) {
  // A row is known by its position, so after one click this same button is the next layer's.
  <button
    class="ghost icon"
    aria-label="Remove layer {index + 1}"
    on.click={if not double_click.is_repeat(event) { remove_layer(side, index) }}
  >
    <Icon name={icons.x}/>
  </button>
}
