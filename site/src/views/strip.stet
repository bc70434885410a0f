// A strip runs from midnight to midnight, and has bars on it for spans of time.
import ../rules/clock { Span, day_length }

// The part of a span that's on one side of midnight, in percent of the strip's width.
pub data Piece { left: F64, width: F64, has_start: Bool, has_end: Bool }

pub fn percent(minutes: Int) -> F64 { F64(minutes) * 100.0 / F64(day_length) }

pub fn pieces(span: Span) -> List<Piece> {
  overrun = max(0, span.start + span.length - day_length)
  first = Piece {
    left: percent(span.start),
    width: percent(span.length - overrun),
    has_start: true,
    has_end: overrun == 0,
  }

  if overrun == 0 { return [first] }
  [first, Piece { left: 0.0, width: percent(overrun), has_start: false, has_end: true }]
}

// A span that crosses midnight is drawn at both ends of the strip, and is read out once.
pub view Bar(span: Span, kind: HtmlName, label: Str, children: view()) {
  for piece in pieces(span) key piece.has_start {
    <div
      class="bar {kind}"
      class.continued={not piece.has_start}
      class.continues={not piece.has_end}
      style.left="{piece.left}%"
      style.width="{piece.width}%"
      role="img"
      aria-label={label}
      aria-hidden={not piece.has_start}
      data-tip={label}
    >
      <span class="caption">children()</span>
    </div>
  }
}

pub view Hours(step: Int) {
  for hour in 0..24 by step {
    <span class="hour" style.left="{percent(hour * 60)}%" aria-hidden="true">
      {hour.zero_pad(2)}
    </span>
  }
}
