// The bar under the drawing, which compares the two chosen layers and lets them be pinned or cut.
import ../double_click
import ../rules/decisions { Link, Side }
import ../rules/first_rock
import ../rules/likeness
import ../rules/standing
import ../selection
import ../words
import ../workspace
import ./decide { DecisionButtons }
import ./parts { EndsInView }

pub view Inspector() {
  <section class="inspector" aria-label="Chosen layers">
    <div class="pickers">
      for side in Side.all { <LayerPicker side={side}/> }
    </div>
    if selection.pair is some(link) {
      <Comparison link={link}/>
    } else {
      <p class="advice" role="status">{advice()}</p>
    }
  </section>
}

view LayerPicker(side: Side) {
  hole = workspace.survey.hole(side)

  <label>
    <EndsInView text={hole.name}/>
    <select
      aria-label="Layer in {hole.name}"
      value={selection.layer(side)}
      on.change={selection.set_layer(side, value)}
    >
      <option value="">"Choose a layer"</option>
      for index in 0..hole.log.size() {
        <option value={index}>{words.layer(hole.log, index)}</option>
      }
    </select>
  </label>
}

fn advice() -> Text {
  for side in Side.all {
    hole = workspace.survey.hole(side)
    if hole.log.size() == 0 { return "Enter the layers of {hole.name} in its Log tab." }
  }

  for side in Side.all {
    index = selection.layer(side) else continue
    other = workspace.survey.hole(side.other()).name
    if workspace.section.has(:tapers(side, index)) {
      return "This layer tapers out before {other}. To connect it, choose a layer there."
    }

    return "Now choose a layer in {other} to compare it with."
  }

  "Click a bed to pin or cut it. To make a connection of your own, click a layer in each hole."
}

view Comparison(link: Link) {
  scores = likeness.of(workspace.survey, link)
  status = standing.of(link, workspace.survey, workspace.section)

  <div class="comparison">
    <p class="verdict" role="status">
      <strong>"{scores.total}% match"</strong>
      <span class="badge standing-{status.name}">{status.label}</span>
      if first_rock.accounts_for(workspace.survey, link) {
        <span class="joined">"Joined as the first rock"</span>
      }
    </p>
    <dl class="scores">
      <Score label="Soil" percent={scores.soil}/>
      <Score label="Color" percent={scores.color}/>
      <Score label="Firmness" percent={scores.firmness}/>
      <Score label="Position" percent={scores.position}/>
    </dl>
    <DecisionButtons link={link} standing={status}/>
    if workspace.survey.decisions.pin_crossed_by(link) is some(pin) { <Obstacle pin={pin}/> }
  </div>
}

view Obstacle(pin: Link) {
  // After one click, this same button may stand for the next pin that's in the way.
  <p class="obstacle" role="alert">
    "This would cross your pin from {words.link(workspace.survey, pin)}. "
    <button class="link" on.click={if not double_click.is_repeat(event) { workspace.release(pin) }}>
      "Release that pin"
    </button>
  </p>
}

view Score(label: Str, percent: Int) {
  <div>
    <dt>{label}</dt>
    <dd>"{percent}"<span class="bar"><span style.width="{percent}%"></span></span></dd>
  </div>
}
