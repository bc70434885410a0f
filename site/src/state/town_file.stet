// Saving the town as a file, and opening another in its place.
import browser
import json
import widgets/dialog
import widgets/toasts
import ../rules/faults
import ../rules/reading
import ../rules/town { Town }
import ./document
import ./preview
import ./saving
import ./selection
import ./spotlight

// That's room for some 10,000 blocks, or half that if it's indented. Checking many more for
// overlaps would freeze the page.
const max_bytes = 1_000_000

// The town that will take the place of this one, if the designer agrees.
var offered: Town? = none

pub fn download() {
  compact = json.encode(document.town)
  indented = json.pretty(compact)

  // Indenting doubles its size, which mustn't be what stops it from opening.
  text = if indented.size <= max_bytes { indented } else { compact }
  Files.download(File([text], "{document.town.name}.json"))
  if text.size > max_bytes {
    toasts.show(
      "That file is over 1 MB, so it's too large to open here.",
      kind: :warning,
      duration: 15s,
    )
  }
}

pub fn download_unread() {
  text = saving.latest_unread() else return toasts.show("This browser no longer has it.")
  Files.download(File([text], "Unread town.json"))
}

pub action open(file: File) {
  queue if running

  if Files.size(file) > max_bytes { return refuse("It's over 1 MB.") }
  text = await Files.read_text(file) else return refuse("It isn't text.")
  opened = reading.from_file(text) catch problem { return refuse(faults.explain(text, problem)) }
  switch_to(opened)
}

pub fn switch_to(next: Town) { @offered = next }

// A task asks, since an action's question is withdrawn when the control that called it is replaced,
// as the file button's field is after each choice.
task ask_to_switch {
  run while @offered is not none
  restart on @offered

  is_agreed = await dialog.confirm(
    "Replace {document.town.name}?",
    detail: "This browser keeps one town. Download this one first if you want to come back to it.",
    accept: "Replace",
    is_destructive: true,
  )
  next = replace(edit @offered, none) else panic("no town was offered")
  if not is_agreed or not document.change(it => it = copy next) { return }
  preview.show([])
  selection.pick(:nothing)
  spotlight.start_over()
  toasts.show("Opened {next.name}. Undo brings back the town that you had.")
}

fn refuse(reason: Str) {
  toasts.show("That file wasn't opened. {reason}", kind: :error, duration: 15s)
}
