// The window in which the next eruption is expected.
import ./entries { Eruption, Evidence, Minute }
import ./gaps
import ./kinds { Kind }
import ./pattern { Pattern }

// An eruption that starts in the minute `opens`, the minute `closes` or any between is a hit.
pub data Window { opens: Minute, likely: Minute, closes: Minute } where opens <= likely <= closes

// `after` is the eruption that the window counts from, and `waits` is how many it was learned from.
pub data Forecast { window: Window, after: Eruption, kind: Kind, waits: Int }

// A forecast always counts from an eruption that was seen, and never from one that was inferred.
pub fn Forecast.of(evidence: Evidence) -> Forecast? {
  claim if result is some(forecast) {
    evidence.eruptions.has(forecast.after)
      and forecast.waits >= 3
      and every other in evidence.eruptions { other.start <= forecast.after.start }
  }

  // The best guess is a wait that somebody really watched from start to finish.
  claim if result is some(forecast) {
    any gap in gaps.certain_waits(evidence) {
      forecast.window.likely == forecast.after.start + gap.minutes()
    }
  }

  after = try evidence.eruptions.last()
  pattern = Pattern.learn(evidence)
  kind = pattern.kind_of(after)
  rhythm = try pattern.rhythm(kind)
  window = Window {
    opens: max(after.earliest() + rhythm.shortest, after.start + 1),
    likely: after.start + rhythm.usual,
    closes: after.latest() + rhythm.longest,
  }

  Forecast { window, after, kind, waits: rhythm.waits }
}
