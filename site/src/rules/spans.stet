// Stretches of time, and which parts of them nobody watched. A time is a count of whole minutes
// since 1970 began in UTC.

// The minutes from `from` up to `to`, but not `to` itself. It's empty unless `from` is the earlier.
pub data Span { from: Int, to: Int }

pub fn Span.has(self, minute: Int) -> Bool { @from <= minute < @to }

pub fn Span.is_empty(self) -> Bool { @to <= @from }

pub fn Span.minutes(self) -> Int { max(@to - @from, 0) }

pub fn Span.overlap(self, other: Span) -> Span {
  Span { from: max(@from, other.from), to: min(@to, other.to) }
}

pub fn Span.meets(self, other: Span) -> Bool { not @overlap(other).is_empty() }

// Every minute that can be reached by starting in this span and waiting for one of `waits`.
pub fn Span.delayed_by(self, waits: Span) -> Span {
  Span { from: @from + waits.from, to: @to + waits.to - 1 }
}

// This is what "watched" means in every claim: some watch takes in that minute.
pub fn covers(spans: [Span], minute: Int) -> Bool {
  spans.any(span => span.from <= minute and minute < span.to)
}

// The parts of `span` that none of the watches cover. The watches may overlap, and be in any order.
pub fn unwatched(span: Span, watches: [Span]) -> List<Span> {
  claim every minute: Int {
    covers(result, minute) == (span.has(minute) and not covers(watches, minute))
  }

  claim every part in result { part.from < part.to }

  var parts = List<Span>()
  if not span.is_empty() { parts.push(span) }
  for watch in watches {
    if watch.meets(span) { parts = without(parts, watch) }
  }

  parts
}

pub fn is_watched(span: Span, watches: [Span]) -> Bool {
  claim result == every minute in span.from..span.to { covers(watches, minute) }

  parts = unwatched(span, watches)
  if parts.first() is some(part) {
    prove covers(parts, part.from)
  }

  parts.is_empty()
}

// The parts of `span` that both lists cover.
pub fn shared(span: Span, these: [Span], those: [Span]) -> List<Span> {
  claim every minute: Int {
    covers(result, minute) == (span.has(minute) and covers(these, minute) and covers(those, minute))
  }

  unwatched(span, unwatched(span, these) + unwatched(span, those))
}

// The minute closest to `ideal` that's in one of the spans and is also allowed.
pub fn nearest(ideal: Int, spans: [Span], allowed: Span) -> Int? {
  claim if result is some(minute) { covers(spans, minute) and allowed.has(minute) }

  parts = spans.map(span => span.overlap(allowed)).filter(part => not part.is_empty())
  parts.map(part => ideal.clamp(part.from, part.to - 1)).min_by(minute => (minute - ideal).abs())
}

fn without(parts: [Span], watch: Span) -> List<Span> {
  claim every minute: Int {
    covers(result, minute) == (covers(parts, minute) and not watch.has(minute))
  }

  claim every part in result { part.from < part.to }

  var left = List<Span>()
  for part in parts {
    earlier = Span { from: part.from, to: min(part.to, watch.from) }
    later = Span { from: max(part.from, watch.to), to: part.to }
    if not earlier.is_empty() { left.push(earlier) }
    if not later.is_empty() { left.push(later) }
  }

  left
}
