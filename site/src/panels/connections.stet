// Every bed of the section from the ground down, with the connections that were cut.
import fields
import extra/data_table
import ../rules/courses { Course }
import ../rules/decisions { Link, Side }
import ../rules/likeness
import ../rules/standing
import ../selection
import ../words
import ../workspace
import ./decide { DecisionButtons }
import ./parts { Swatch, one_page }

// The layer at each end. A bed that tapers out has only one.
data Ends { left: Size?, right: Size? }

Ends is fields.Fields

fn Ends.of(course: Course) -> Ends {
  Ends { left: course.layer_at(:left), right: course.layer_at(:right) }
}

fn Ends.at(self, side: Side) -> Size? {
  if side == :left { @left } else { @right }
}

fn Ends.link(self) -> Link? { Link { left: try @left, right: try @right } }

fn Ends.is_above(self, link: Link) -> Bool {
  Side.all.any(side => @at(side) is some(layer) and layer < link.at(side))
}

fn Ends.id(self) -> Text { "{@left else -1} {@right else -1}" }

// A cut is listed where its bed was, so that its button stays at hand to take it back.
fn listed(beds: [Course], cuts: [Link]) -> List<Ends> {
  var rows = beds.map(Ends.of)
  for cut in cuts {
    index = rows.find_where(row => not row.is_above(cut))
    rows.insert(index else rows.size, Ends.of(:connects(cut)))
  }

  rows
}

pub view Connections() {
  live survey = workspace.survey
  live rows = listed(workspace.section.courses(), @survey.decisions.cuts)
  live columns = [
    data_table.column("left", @survey.left.name, has_data: false),
    data_table.column("right", @survey.right.name, has_data: false),
    data_table.column("match", "Match", numeric: true, has_data: false),
    data_table.column("decision", "Pin or cut", has_data: false),
  ]
  live table = data_table.table(@rows, ends => ends.id(), @columns, one_page)

  <data_table.Table
    table={@table}
    label="Beds"
    class="connections"
    cards={false}
    empty="There are no layers to connect yet."
  >
    view cell(ends, field) {
      match field {
        "left" => <End ends={ends} side={:left}/>
        "right" => <End ends={ends} side={:right}/>
        "match" => if ends.link() is some(link) {
          <span class="match">"{likeness.of(@survey, link).total}%"</span>
        }
        else => if ends.link() is some(link) {
          <DecisionButtons link={link} standing={standing.of(link, @survey, workspace.section)}/>
        }
      }
    }
  </data_table.Table>
}

view End(ends: Ends, side: Side) {
  log = workspace.survey.hole(side).log
  is_chosen = Side.all.all(each_side => selection.layer(each_side) == ends.at(each_side))

  if ends.at(side) is some(index) {
    <button
      class="plain layer-name bed-end"
      aria-current={is_chosen}
      on.click={for each_side in Side.all { selection.set_layer(each_side, ends.at(each_side)) }}
    >
      <Swatch material={log.material(index)}/>
      <span>
        <span class="soil">{log.material(index).soil.label}</span>" "
        <small>{words.depths(log, index)}</small>
      </span>
    </button>
  } else {
    <em class="muted bed-end">"tapers out"</em>
  }
}
