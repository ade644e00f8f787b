// Vs30 at evenly spaced points from hole to hole, for the strip and its CSV.
import csv
import ./column
import ./entries
import ./meters
import ./section { Section }
import ./survey { Survey }
import ./vs30 { AtHoles, Vs30 }

const steps = 100

pub data Station { offset_cm: Int, vs30: Vs30 }

pub fn of(survey: Survey, section: Section) -> List<Station> {
  claim result.size == 101
  claim every index, station in result {
    -50 < 100 * station.offset_cm - index * section.distance_cm <= 50
      and station.vs30 == vs30.of(column.at(survey, section, station.offset_cm))
  }

  List.filled_by(steps + 1, step => {
    offset_cm = (section.distance_cm * step + steps / 2) / steps
    Station { offset_cm, vs30: vs30.of(column.at(survey, section, offset_cm)) }
  })
}

pub fn at_holes(stations: [Station]) -> AtHoles {
  AtHoles { left: stations[0].vs30, right: stations[steps].vs30 }
}

pub fn write(stations: [Station]) -> Text {
  holes = at_holes(stations)
  var out = csv.Writer.for_programs(',')
  out.write_row(["Distance (m)", "Vs30 (m/s)", "Class", "Note"])
  for station in stations {
    out.write_row([
      meters.show(station.offset_cm),
      entries.show_speed(station.vs30.speed()),
      station.vs30.site_class()?.label else "",
      station.vs30.notes(holes, guess: none).map(note => note.text).join(". "),
    ])
  }

  out.take_text()
}
