// Vs30 at evenly spaced points from hole to hole, for the strip and its CSV.
import csv
import ./column
import ./entries
import ./meters
import ./section { Section }
import ./survey { Survey }
import ./vs30 { AtHoles, Vs30 }

const steps = 100

pub data Station { offset_cm: Int, vs30: Vs30 }

pub fn of(survey: Survey, section: Section) -> List<Station> {
  claim result.size == 101
  claim every index, station in result {
    -50 < 100 * station.offset_cm - index * section.distance_cm <= 50
      and station.vs30 == vs30.of(column.at(survey, section, station.offset_cm))
  }

  List.filled_by(steps + 1, step => {
    offset_cm = (section.distance_cm * step + steps / 2) / steps
    Station { offset_cm, vs30: vs30.of(column.at(survey, section, offset_cm)) }
  })
}

pub fn at_holes(survey: Survey, section: Section) -> AtHoles {
  AtHoles {
    left: vs30.of(column.at(survey, section, 0)),
    right: vs30.of(column.at(survey, section, section.distance_cm)),
  }
}

pub fn write(stations: [Station], holes: AtHoles) -> Text {
  var out = csv.Writer.for_programs(',')
  out.write_row(["Distance (m)", "Vs30 (m/s)", "Class", "Note"])
  for station in stations {
    notes = [station.vs30.note(), station.vs30.class_note(holes)]
    out.write_row([
      meters.show(station.offset_cm),
      entries.show_speed(station.vs30.speed()),
      station.vs30.site_class()?.label else "",
      notes.filter_map(note => note).join(". "),
    ])
  }

  out.take_text()
}
