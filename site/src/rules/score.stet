// Keeps score of the windows that were posted. A window is read from the line that posted it, and
// is never worked out again. Later entries only say what the geyser went on to do.
import ./entries { Eruption, Evidence }
import ./forecast { Window }
import ./notebook { Line, Post }
import ./spans { Span, covers }

pub table Verdict | label: Str {
  hit             | "Hit"
  early           | "Early"
  late            | "Late"
  too_close       | "Too close to call"
  unwatched       | "Unwatched"
  replaced        | "Replaced"
  out_of_date     | "Out of date"
  second_window   | "Second window"
  waiting         | "Waiting"
}

pub fn Verdict.is_scored(self) -> Bool { self is :hit | :early | :late }

// `line` is the number of the line that posted the window. `next` is the eruption that followed,
// and is none unless it was watched for all the way.
pub data Score { line: Int, post: Post, next: Eruption?, verdict: Verdict }

pub data Tally { hits: Int, early: Int, late: Int }

pub fn Tally.scored(self) -> Int { @hits + @early + @late }

pub fn tally(scores: [Score]) -> Tally {
  Tally {
    hits: scores.count(score => score.verdict == :hit),
    early: scores.count(score => score.verdict == :early),
    late: scores.count(score => score.verdict == :late),
  }
}

// Scores each window that went up before it opened, from the oldest to the newest. One that went up
// any later, as when a day's notes are typed in that evening, wasn't a prediction.
pub fn all(lines: [Line], evidence: Evidence) -> List<Score> {
  claim every score in result { is_as_posted(score, lines) }

  // Each of those windows is listed, and just once.
  claim result.map(score => score.line)
    == range_list(0, lines.size).filter(number => posts_prediction(lines, number))

  claim every score in result {
    if score.verdict == :hit { is_earned(score, lines, evidence) }
  }

  // A miss is as certain as a hit: the geyser played too soon, or was watched and didn't play in
  // time.
  claim every score in result {
    if score.verdict is :early | :late { is_missed(score, lines, evidence) }
  }

  // A window can't get out of its verdict, unless it was taken down before it opened, or an earlier
  // one was scored on the same wait.
  claim every index, score in result {
    if score.verdict == :second_window {
      is_second(score, result[..index], lines, evidence)
    } else {
      is_given_its_due(score, lines, evidence)
    }
  }

  // No wait counts more than once.
  claim every later, second in result {
    every first in result[..later] {
      not (is_counted(first) and is_counted(second) and share_a_wait(first, second, evidence))
    }
  }

  var scores = List<Score>()
  for number, line in lines {
    post = line.board else continue
    is_new = number == 0 or lines[number - 1].board != post
    if not is_new or post.posted_at >= post.forecast.window.opens { continue }
    scores.push(score_of(number, post, lines, evidence))
  }

  once_for_each_wait(scores, evidence)
}

// Of the windows that would be scored on one wait, only the first keeps its verdict.
fn once_for_each_wait(scores: [Score], evidence: Evidence) -> List<Score> {
  claim result.size == scores.size
  claim every index, score in scores {
    is_repeat = is_counted(score) and has_scored_wait_of(score, result[..index], evidence)
    result[index] == if is_repeat { Score { ..score, verdict: :second_window } } else { score }
  }

  var kept = List<Score>(), is_taken = List.filled(evidence.eruptions.size + 1, false)
  for at, score in scores {
    invariant every wait, taken in is_taken {
      taken == any first in kept { is_counted(first) and wait_of(first.post, evidence) == wait }
    }

    invariant every index, done in scores[..at] {
      is_repeat = is_counted(done) and has_scored_wait_of(done, kept[..index], evidence)
      kept[index] == if is_repeat { Score { ..done, verdict: :second_window } } else { done }
    }

    wait = wait_of(score.post, evidence)
    is_repeat = score.verdict.is_scored() and is_taken[wait]
    kept.push(if is_repeat { Score { ..score, verdict: :second_window } } else { score })
    if score.verdict.is_scored() { is_taken[wait] = true }
  }

  kept
}

spec fn has_scored_wait_of(score: Score, earlier: [Score], evidence: Evidence) -> Bool {
  any first in earlier { is_counted(first) and share_a_wait(first, score, evidence) }
}

spec fn is_counted(score: Score) -> Bool { score.verdict is :hit | :early | :late }

// The geyser wasn't seen to play between the times when the two windows went up.
spec fn share_a_wait(one: Score, other: Score, evidence: Evidence) -> Bool {
  every seen in evidence.eruptions {
    (seen.start <= one.post.posted_at) == (seen.start <= other.post.posted_at)
  }
}

// It would have been scored, but one of the earlier windows was scored on its wait.
spec fn is_second(score: Score, earlier: [Score], lines: [Line], evidence: Evidence) -> Bool {
  has_scored_wait_of(score, earlier, evidence)
    and (is_given_its_due(Score { ..score, verdict: :hit }, lines, evidence)
      or is_given_its_due(Score { ..score, verdict: :early }, lines, evidence)
      or is_given_its_due(Score { ..score, verdict: :late }, lines, evidence))
}

spec fn is_as_posted(score: Score, lines: [Line]) -> Bool {
  0 <= score.line < lines.size and lines[score.line].board == score.post
}

spec fn posts_prediction(lines: [Line], number: Int) -> Bool {
  post = lines.get(number)?.board else return false
  post.posted_at < post.forecast.window.opens and lines.get(number - 1)?.board != post
}

// `seen` is the eruption that the window counts from, as its entry has since been corrected.
spec fn is_correction(seen: Eruption, post: Post, lines: [Line]) -> Bool {
  any first in lines {
    first.entry?.eruption() == post.forecast.after and any last in 0..lines.size {
      lines[last].id == first.id
        and lines[last].entry?.eruption() == seen
        and every later in last + 1..lines.size { lines[later].id != first.id }
    }
  }
}

// No other eruption was seen between the one that the window counts from and this minute.
spec fn is_quiet_until(minute: Int, post: Post, lines: [Line], evidence: Evidence) -> Bool {
  post.forecast.after.start <= post.posted_at and every seen in evidence.eruptions {
    if post.forecast.after.start < seen.start < minute {
      seen.start <= post.posted_at and is_correction(seen, post, lines)
    }
  }
}

// Nor could one have gone unseen, however early the one that it counts from really began.
spec fn is_covered_until(minute: Int, post: Post, evidence: Evidence) -> Bool {
  after = post.forecast.after
  every each in after.start - after.give_or_take..minute { covers(evidence.watches, each) }
}

// `next` is the very next eruption, and came after the window went up. It was watched for until it
// had certainly begun.
spec fn is_next(next: Eruption, post: Post, lines: [Line], evidence: Evidence) -> Bool {
  evidence.eruptions.has(next)
    and post.posted_at < next.start
    and is_quiet_until(next.start, post, lines, evidence)
    and is_covered_until(next.start + next.give_or_take, post, evidence)
}

// The window went up before it opened, and the next eruption certainly fell inside it.
spec fn is_earned(score: Score, lines: [Line], evidence: Evidence) -> Bool {
  next = score.next else return false
  window = score.post.forecast.window
  is_next(next, score.post, lines, evidence)
    and score.post.posted_at < window.opens <= next.start - next.give_or_take
    and next.start + next.give_or_take <= window.closes
}

spec fn is_missed(score: Score, lines: [Line], evidence: Evidence) -> Bool {
  (post, window) = (score.post, score.post.forecast.window)
  if score.verdict == :early {
    next = score.next else return false
    return is_next(next, post, lines, evidence) and next.start + next.give_or_take < window.opens
  }

  is_quiet_until(window.closes + 1, post, lines, evidence)
    and is_covered_until(window.closes + 1, post, evidence)
    and if score.next is some(next) { next.start - next.give_or_take > window.closes }
}

// It came down before it opened, and before any eruption could have settled it.
spec fn is_withdrawn(score: Score, lines: [Line], evidence: Evidence) -> Bool {
  post = score.post
  line = lines[score.line..].first_where(line => line.board != post) else return false
  line.written_at < post.forecast.window.opens
    and every seen in evidence.eruptions { not (post.posted_at < seen.start <= line.written_at) }
}

// The other way around: whenever a verdict is certain, the window gets it.
spec fn is_given_its_due(score: Score, lines: [Line], evidence: Evidence) -> Bool {
  (post, window) = (score.post, score.post.forecast.window)
  if is_withdrawn(score, lines, evidence) { return score.verdict == :replaced }
  if score.verdict == :replaced { return false }

  if post.posted_at < post.forecast.after.start { return score.verdict == :out_of_date }
  next = evidence.eruptions.first_where(seen => seen.start > post.forecast.after.start)
    else return (score.verdict == :late) == is_covered_until(window.closes + 1, post, evidence)

  // This may be a correction of the window's own eruption, whose verdict is only tested.
  if next.start <= post.posted_at { return true }

  (earliest, latest) = (next.start - next.give_or_take, next.start + next.give_or_take)
  is_watched = is_covered_until(min(latest, window.closes + 1), post, evidence)
  (score.verdict == :early) == (is_watched and latest < window.opens)
    and (score.verdict == :hit)
      == (is_watched and window.opens <= earliest and latest <= window.closes)
    and (score.verdict == :late) == (is_watched and window.closes < earliest)
}

fn score_of(number: Int, post: Post, lines: [Line], evidence: Evidence) -> Score {
  proved require 0 <= number < lines.size and post.posted_at < post.forecast.window.opens
  claim result.line == number and result.post == post and result.verdict != :second_window
  claim if result.verdict == :hit { is_earned(result, lines, evidence) }
  claim if result.verdict is :early | :late { is_missed(result, lines, evidence) }
  claim is_given_its_due(result, lines, evidence)

  eruptions = evidence.eruptions
  known = wait_of(post, evidence)
  next = eruptions.get(known)
  if is_replaced(post, lines[number..], next) {
    return Score { line: number, post, next: none, verdict: :replaced }
  }

  if is_out_of_date(number, post, lines, eruptions[..known]) {
    return Score { line: number, post, next: none, verdict: :out_of_date }
  }

  verdict = judge(post, next, evidence.watches)
  is_its_own = is_watched_until(post, next?.start else 0, evidence.watches)
  Score { line: number, post, next: if is_its_own { next } else { none }, verdict }
}

// The wait in which a window went up, as a count of the eruptions that had begun by then.
fn wait_of(post: Post, evidence: Evidence) -> Int {
  evidence.eruptions.partition_point(eruption => eruption.start <= post.posted_at)
}

// A window that an early eruption brought down is a miss, and mustn't pass for a correction.
fn is_replaced(post: Post, since: [Line], next: Eruption?) -> Bool {
  taken_down = since.first_where(line => line.board != post)?.written_at else return false
  opens = post.forecast.window.opens
  taken_down < opens and taken_down < (next?.start else opens)
}

// Whether the window didn't count from the latest eruption when it went up, so that the next one
// says nothing about it. `past` has the eruptions that had begun by then, as they're known today.
fn is_out_of_date(number: Int, post: Post, lines: [Line], past: [Eruption]) -> Bool {
  after = post.forecast.after

  // The device's clock had been set back.
  if post.posted_at < after.start { return true }

  // Its own eruption may have been corrected to a later time, and is then not another.
  past.any(seen => seen.start > after.start and seen != as_corrected(after, number, lines))
}

// What has become of an eruption that stood when the line `number` was written.
fn as_corrected(eruption: Eruption, number: Int, lines: [Line]) -> Eruption? {
  id = (try lines[..=number].last_where(line => line.entry?.eruption() == eruption)).id
  lines.last_where(line => line.id == id)?.entry?.eruption()
}

fn judge(post: Post, next: Eruption?, watches: [Span]) -> Verdict {
  window = post.forecast.window

  // Misses need a watcher just as hits do, or the score would depend on when people turn up.
  settled_at = min(next?.latest() else window.closes + 1, window.closes + 1)
  if not is_watched_until(post, settled_at, watches) {
    return if next is none { :waiting } else { :unwatched }
  }

  place_in(window, next else return :late)
}

fn is_watched_until(post: Post, minute: Int, watches: [Span]) -> Bool {
  spans.is_watched(Span { from: post.forecast.after.earliest(), to: minute }, watches)
}

fn place_in(window: Window, eruption: Eruption) -> Verdict {
  if eruption.latest() < window.opens { return :early }
  if eruption.earliest() > window.closes { return :late }
  if eruption.earliest() < window.opens or eruption.latest() > window.closes { return :too_close }
  :hit
}
