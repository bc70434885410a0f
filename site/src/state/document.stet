// The town that's being designed, which is saved in the browser.
import storage
import ../rules/sample

live store = storage.slot("town", sample.wickerford())

pub live town = @store.value
