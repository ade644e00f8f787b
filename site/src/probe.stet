// The point between the holes whose column is shown.
import ./rules/column
import ./workspace

var chosen_cm: Int? = none

// It starts off center, where it doesn't cover the scores in the drawing.
pub live offset_cm =
  min(@chosen_cm else workspace.survey.distance_cm * 5 / 8, workspace.survey.distance_cm)

pub live ground = column.at(workspace.survey, workspace.section, @offset_cm)

pub fn move_to(target_cm: Int) { @chosen_cm = target_cm }

pub fn reset() { @chosen_cm = none }
