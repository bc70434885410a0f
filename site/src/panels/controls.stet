// The frame and the fields that the editing panels share.
import browser
import icons { Icon }
import ../rules/clock { Span }
import ../state/editing
import ../state/selection

pub view Panel(title: Str, children: view()) {
  <section class="panel editor" id="editor" aria-label={title}>
    <header>
      <h2>{title}</h2>
      <button class="ghost small danger end" on.click={editing.delete()}>
        <Icon name={icons.trash}/>"Delete"
      </button>
      <button class="ghost small icon" aria-label="Close" on.click={selection.pick(:nothing)}>
        <Icon name={icons.x}/>
      </button>
    </header>
    children()
  </section>
}

// What a row's bars say on hover, for someone who has no mouse. It takes the focus to be scrolled.
pub view Facts(label: Str, lines: [Text]) {
  <ul class="facts" aria-label={label} tabindex="0">
    for index, line in lines key index { <li>{line}</li> }
  </ul>
}

// A name that's left blank goes back to what it was.
pub view NameField(text: Text, on.rename: Text, ...input) {
  <input
    maxlength="40"
    on.focus={select_all(event.handle)}
    autocomplete="off"
    value={text}
    on.change={if not value.is_blank() { on.rename(value.trim()) }}
    ...
  />
}

// A new part's name is only a stand-in, so typing should replace it.
fn select_all(focus: EventHandle) {
  if browser.event_of(focus)?.target?.as<HTMLInputElement>() is some(field) { field.select() }
}

// Both ends are set together. Taken alone, a start that's after the old end would mean most of a
// day, and a block that long would wipe out its lane.
//
// Set times stands out while pressing it would do something. That's once the times have been
// retyped, or from the start if `span` is only a suggestion.
pub view SpanForm(span: Span, is_suggestion: Bool = false, on.set: Span) {
  var start = clock.time_text(span.start)
  var end = clock.time_text(span.end())
  var is_refused = false
  live typed = read_span(@start, @end)

  fn submit() {
    @is_refused = @typed is none
    if @typed is some(typed) { on.set(typed) }
  }

  // The span can also be changed by a drag, or by Undo.
  task follow_span {
    restart on span

    (@start, @end, @is_refused) = (clock.time_text(span.start), clock.time_text(span.end()), false)
  }

  <form class="times" on.submit={submit()}>
    <label>"From" <input autocomplete="off" value={edit @start}/></label>
    <label>"Until" <input autocomplete="off" value={edit @end}/></label>
    <button class.primary={@typed != span or is_suggestion}>"Set times"</button>
    if @is_refused {
      <p class="danger" role="alert">"Write times on a 24-hour clock, such as 7:30 or 23:00."</p>
    }
  </form>
}

fn read_span(start: Str, end: Str) -> Span? {
  Span.between(try clock.parse_time(start), try clock.parse_time(end))
}
