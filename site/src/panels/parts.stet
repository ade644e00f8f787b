// Small things that several panels use.
import extra/data_table
import ../drawing/hatches { Block }
import ../rules/soil { Material }

// A sample of how a material is drawn.
pub view Swatch(material: Material) {
  <svg class="swatch" viewBox="0 0 24 24" aria-hidden="true">
    <Block material={material} x={0.0} y={0.0} width={24.0} height={24.0}/>
  </svg>
}

// A line that loses its middle if it doesn't fit, since neighboring holes' names often differ only
// in their last letters. The label keeps a screen reader from saying the parts as two words.
pub view EndsInView(text: Str) {
  start = text.first_chars(max(text.char_count() - 4, 0))

  <span class="ends-in-view" role="img" aria-label={text}>
    <span>{start}</span><span>{text[start.size..]}</span>
  </span>
}

// The tables here are short, and are read from the ground down, so each shows all of its rows.
pub const one_page = data_table.Query { page_size: 100_000 }
