// The window in which the next eruption is expected.
import ./entries { Eruption, Evidence, Minute }
import ./gaps
import ./kinds { Kind }
import ./pattern { Pattern, Rhythm }

// An eruption that starts in the minute `opens`, the minute `closes` or any between is a hit.
pub data Window { opens: Minute, likely: Minute, closes: Minute } where opens <= likely <= closes

// `after` is the eruption that the window counts from, and `waits` is how many it was learned from.
pub data Forecast { window: Window, after: Eruption, kind: Kind, waits: Int }

// A forecast always counts from an eruption that was seen, and never from one that was inferred.
pub fn Forecast.of(evidence: Evidence) -> Forecast? {
  claim if result is some(forecast) {
    evidence.eruptions.has(forecast.after)
      and forecast.waits >= 3
      and every other in evidence.eruptions { other.start <= forecast.after.start }
  }

  // The best guess is a wait that somebody really watched from start to finish.
  claim if result is some(forecast) {
    any gap in gaps.certain_waits(evidence) {
      forecast.window.likely == forecast.after.start + gap.minutes()
    }
  }

  // The whole window is the range of the certain waits after that kind of eruption.
  claim if result is some(forecast) {
    forecast.kind == kinds.kind_of(forecast.after, kinds.find_cut(evidence.eruptions))
      and any rhythm: Rhythm {
        pattern.is_range_of(rhythm, waits_after(forecast.after, evidence))
          and is_laid_out_from(forecast, rhythm)
      }
  }

  // Three such waits are enough.
  claim (result is not none)
    == (evidence.eruptions.last() is some(last) and waits_after(last, evidence).size >= 3)

  after = try evidence.eruptions.last()
  learned = Pattern.learn(evidence)
  kind = learned.kind_of(after)
  rhythm = try learned.rhythm(kind)
  window = Window {
    opens: max(after.earliest() + rhythm.shortest, after.start + 1),
    likely: after.start + rhythm.usual,
    closes: after.latest() + rhythm.longest,
  }

  Forecast { window, after, kind, waits: rhythm.waits }
}

spec fn waits_after(eruption: Eruption, evidence: Evidence) -> [Int] {
  cut = kinds.find_cut(evidence.eruptions)
  pattern.latest_after(kinds.kind_of(eruption, cut), gaps.certain_waits(evidence), cut)
}

// An approximate time widens the window on both sides, though never back to its own eruption.
spec fn is_laid_out_from(forecast: Forecast, rhythm: Rhythm) -> Bool {
  (start, leeway) = (forecast.after.start, forecast.after.give_or_take)
  forecast.window.opens == start + max(rhythm.shortest - leeway, 1)
    and forecast.window.likely == start + rhythm.usual
    and forecast.window.closes == start + rhythm.longest + leeway
    and forecast.waits == rhythm.waits
}
