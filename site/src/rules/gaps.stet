// The gaps between the eruptions that were seen. A gap is only known to be a single wait if
// somebody was watching for all of it, and these are the only waits that the notebook learns from.
import ./entries { Eruption, Evidence }
import ./spans { Span, covers }

pub data Gap { before: Eruption, after: Eruption }

// A wait runs from the start of one eruption to the start of the next.
pub fn Gap.minutes(self) -> Int { @after.start - @before.start }

// The most that the gap could take in, however far off its two times are.
pub fn Gap.widest(self) -> Span { Span { from: @before.earliest(), to: @after.latest() } }

pub fn Gap.is_watched(self, watches: [Span]) -> Bool { spans.is_watched(@widest(), watches) }

// Whether the two times could be off by more than a quarter of the wait, which is too much to learn
// from.
pub fn Gap.is_rough(self) -> Bool {
  @minutes() <= 0 or 4 * (@before.give_or_take + @after.give_or_take) > @minutes()
}

pub fn all(evidence: Evidence) -> List<Gap> {
  claim result.size == max(evidence.eruptions.size - 1, 0)
  claim every index, gap in result {
    gap.before == evidence.eruptions[index] and gap.after == evidence.eruptions[index + 1]
  }

  eruptions = evidence.eruptions
  List.filled_by(max(eruptions.size - 1, 0), index => {
    Gap { before: eruptions[index], after: eruptions[index + 1] }
  })
}

// No other eruption was seen inside the gap, and there's no minute of it when one could have gone
// unseen. This is written out in full, so that it shares no mistake with the code.
pub spec fn is_single_wait(gap: Gap, evidence: Evidence) -> Bool {
  from = gap.before.start - gap.before.give_or_take
  to = gap.after.start + gap.after.give_or_take
  evidence.eruptions.has(gap.before)
    and evidence.eruptions.has(gap.after)
    and gap.before.start < gap.after.start
    and (every other in evidence.eruptions {
      not (gap.before.start < other.start < gap.after.start)
    })
    and (every minute in from..to { covers(evidence.watches, minute) })
}

spec fn is_sharp(gap: Gap) -> Bool {
  4 * (gap.before.give_or_take + gap.after.give_or_take) <= gap.after.start - gap.before.start
}

// The gaps that are certain to be single waits, from the oldest to the newest.
pub fn certain_waits(evidence: Evidence) -> List<Gap> {
  // Each is a single wait, and no good one is thrown away or counted twice. They stay in order,
  // since only the latest are learned from.
  claim result == all(evidence).filter(gap => is_single_wait(gap, evidence) and is_sharp(gap))

  all(evidence).filter(gap => gap.is_watched(evidence.watches) and not gap.is_rough())
}
