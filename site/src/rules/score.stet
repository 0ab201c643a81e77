// Keeps score of the windows that were posted. A window is read from the line that posted it, and
// is never worked out again. Later entries only say what the geyser went on to do.
import ./entries { Eruption, Evidence }
import ./forecast { Window }
import ./notebook { Line, Post }
import ./spans { Span, covers }

pub table Verdict | label: Str {
  hit             | "Hit"
  early           | "Early"
  late            | "Late"
  too_close       | "Too close to call"
  unwatched       | "Unwatched"
  replaced        | "Replaced"
  waiting         | "Waiting"
}

// `line` is the number of the line that posted the window. `next` is the eruption that followed,
// and is none unless it was watched for all the way.
pub data Score { line: Int, post: Post, next: Eruption?, verdict: Verdict }

pub data Tally { hits: Int, early: Int, late: Int }

pub fn Tally.scored(self) -> Int { @hits + @early + @late }

pub fn tally(scores: [Score]) -> Tally {
  Tally {
    hits: scores.count(score => score.verdict == :hit),
    early: scores.count(score => score.verdict == :early),
    late: scores.count(score => score.verdict == :late),
  }
}

// Scores each window that went up before it opened, from the oldest to the newest. One that went up
// any later, as when a day's notes are typed in that evening, wasn't a prediction.
pub fn all(lines: [Line], evidence: Evidence) -> List<Score> {
  claim every score in result { is_as_posted(score, lines) }
  claim every score in result {
    if score.verdict == :hit { is_earned(score, evidence) }
  }

  // A miss is as certain as a hit: the geyser played too soon, or was watched and didn't play in
  // time.
  claim every score in result {
    if score.verdict is :early | :late { is_missed(score, evidence) }
  }

  var scores = List<Score>()
  for number, line in lines {
    post = line.board else continue
    is_new = number == 0 or lines[number - 1].board != post
    if not is_new or post.posted_at >= post.forecast.window.opens { continue }
    next = evidence.eruptions.first_where(eruption => eruption.start > post.posted_at)
    taken_down = lines[number..].first_where(later => later.board != post)?.written_at
    verdict = judge(post, taken_down, next, evidence.watches)
    is_its_own =
      verdict != :replaced and is_watched_until(post, next?.start else 0, evidence.watches)
    scores.push(Score { line: number, post, next: if is_its_own { next } else { none }, verdict })
  }

  scores
}

spec fn is_as_posted(score: Score, lines: [Line]) -> Bool {
  0 <= score.line < lines.size and lines[score.line].board == score.post
}

// The next eruption came after the window was posted, and certainly fell inside it, and none could
// have gone unseen in the meantime.
spec fn is_earned(score: Score, evidence: Evidence) -> Bool {
  next = score.next else return false
  (posted_at, window) = (score.post.posted_at, score.post.forecast.window)
  evidence.eruptions.has(next)
    and posted_at < window.opens <= next.start - next.give_or_take
    and next.start + next.give_or_take <= window.closes
    and (every other in evidence.eruptions { not (posted_at < other.start < next.start) })
    and (every minute in score.post.forecast.after.start..next.start {
      covers(evidence.watches, minute)
    })
}

spec fn is_missed(score: Score, evidence: Evidence) -> Bool {
  (posted_at, window) = (score.post.posted_at, score.post.forecast.window)
  if score.verdict == :early {
    return any seen in evidence.eruptions { posted_at < seen.start < window.opens }
  }

  (every seen in evidence.eruptions { not (posted_at < seen.start <= window.closes) })
    and every minute in score.post.forecast.after.start..=window.closes {
      covers(evidence.watches, minute)
    }
}

fn judge(post: Post, taken_down: Int?, next: Eruption?, watches: [Span]) -> Verdict {
  window = post.forecast.window

  // A window that an early eruption brought down is a miss, and mustn't pass for a correction.
  if taken_down is some(minute) and minute < window.opens {
    if (next?.start else window.opens) > minute { return :replaced }
  }

  // Misses need a watcher just as hits do, or the score would depend on when people turn up.
  settled_at = min(next?.latest() else window.closes + 1, window.closes + 1)
  if not is_watched_until(post, settled_at, watches) {
    return if next is none { :waiting } else { :unwatched }
  }

  place_in(window, next else return :late)
}

fn is_watched_until(post: Post, minute: Int, watches: [Span]) -> Bool {
  spans.is_watched(Span { from: post.forecast.after.earliest(), to: minute }, watches)
}

fn place_in(window: Window, eruption: Eruption) -> Verdict {
  if eruption.latest() < window.opens { return :early }
  if eruption.earliest() > window.closes { return :late }
  if eruption.earliest() < window.opens or eruption.latest() > window.closes { return :too_close }
  :hit
}
