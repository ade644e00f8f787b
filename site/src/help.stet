// Explains how the section is made, and how to read it.
import widgets/dialog
import widgets/shortcuts
import ./commands

var is_open = false

pub fn open() { @is_open = true }

pub view Help() {
  if @is_open {
    <dialog.Dialog aria-label="How it works" class="help" on.close={@is_open = false}>
      <h2 tabindex="-1" autofocus>"How it works"</h2>
      <p>
        <b>"Enter the logs. "</b>
        "Each hole has a tab for its surface height and its layers. The examples are invented. "
        "Your work is kept in this browser, and goes nowhere else."
      </p>
      <p>
        <b>"The page suggests connections. "</b>
        "It scores each pair of layers by soil, color, firmness and position, and picks the best set "
        "that doesn't cross. A score is a rule of thumb, and not a probability. A good match may "
        "split a bed, and a layer with no match tapers out."
      </p>
      <p>
        <b>"Join the first rock across a buried valley. "</b>
        "That box connects the shallowest rock of the two holes, however low their match, unless you've "
        "cut it or a pin is in the way. The first rock may be a slab or a boulder, and the page can't tell."
      </p>
      <p>
        <b>"You have the last word. "</b>
        "Every change makes a new suggestion, which keeps all your pins and leaves out all your cuts."
      </p>
      <p>
        <b>"Read the ground between. "</b>
        "Drag the dark handle to get the column at any point. A dotted line isn't a change in the "
        "ground. It marks the two branches of one bed, or where the drilling stopped."
      </p>
      <p>
        <b>"Give the layers speeds, for Vs30. "</b>
        "That's the average shear-wave speed of the top 30 m, and no speed is guessed from a "
        "description. The site class goes by Vs30 alone: ZE below 180 m/s, ZD through 360, ZC through "
        "760, ZB through 1500, and ZA above. It's no design class, and never finds ZF."
      </p>
      <shortcuts.Sheet commands={commands.all}/>
      <footer><button class="primary" on.click={@is_open = false}>"Close"</button></footer>
    </dialog.Dialog>
  }
}
