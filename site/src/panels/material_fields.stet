// The three choices that describe a layer.
import ../rules/soil { Color, Firmness, Material, Soil }

pub view SoilSelect(material: Material, on.choose: Material, ...select) {
  <select ... value={material.soil} on.change={on.choose(Material { ..material, soil: value })}>
    for choice in Soil.all { <option value={choice.name}>{choice.label}</option> }
  </select>
}

pub view ColorSelect(material: Material, on.choose: Material, ...select) {
  <select ... value={material.color} on.change={on.choose(Material { ..material, color: value })}>
    for choice in Color.all { <option value={choice.name}>{choice.label}</option> }
  </select>
}

pub view FirmnessSelect(material: Material, on.choose: Material, ...select) {
  <select
    ...
    value={material.firmness}
    on.change={on.choose(Material { ..material, firmness: value })}
  >
    for choice in Firmness.all {
      <option value={choice.name}>{material.soil.word_for(choice)}</option>
    }
  </select>
}
