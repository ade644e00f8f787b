// Small things that several panels use.
import extra/data_table
import ../drawing/hatches { Block }
import ../rules/soil { Material }

// A sample of how a material is drawn.
pub view Swatch(material: Material) {
  <svg class="swatch" viewBox="0 0 24 24" aria-hidden="true">
    <Block material={material} x={0.0} y={0.0} width={24.0} height={24.0}/>
  </svg>
}

// The tables here are short, and are read from the ground down, so each shows all of its rows.
pub const one_page = data_table.Query { page_size: 100_000 }
