// The town that's being designed, which is saved in the browser.
import storage
import ../rules/findings
import ../rules/sample
import ../rules/survey

live store = storage.slot("town", sample.wickerford())

pub live town = @store.value
pub live forecasts = survey.survey(@town)
pub live problems = findings.findings(@town, @forecasts)
