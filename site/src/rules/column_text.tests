import ./borehole { Log }
import ./helpers { hole }
import ./log_text { read_log }
import ./section { Section }
import ./survey { Survey }

test "a column that's written out reads back as a log" (log: Log) {
  if log.size() == 0 { return }
  var logged = hole([])
  logged.log = log
  survey = Survey(logged, hole([]), 10_00)
  expect read_log(write(column.at(survey, Section(survey), 0))) == log
}
