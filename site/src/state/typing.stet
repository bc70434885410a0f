// A field is saved at its `change`, since checking the town at every key would be too slow. The
// browser sends none for a field that's removed, or whose page goes, while it has the focus.
import browser

task finish_on_leaving {
  loop {
    await Window.wait_for(["pagehide", "visibilitychange"])
    await finish()
  }
}

// Saves what's been typed in the field that has the focus.
pub fn finish() {
  field = document.active_element?.as<HTMLInputElement>() else return
  if field.type == "text" { await field.dispatch_event(browser.Event("change")) }
}
