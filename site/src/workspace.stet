// The survey that's open, which is saved in the browser, and what's worked out from it.
import storage
import ./examples { Example }
import ./rules/section { Section }

live saved = storage.slot("survey", Example.shore.survey())

pub live survey = @saved.value
pub live section = Section(@survey)
