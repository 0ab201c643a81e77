// What the board should tell visitors at this minute.
import ./entries { Evidence, Minute }
import ./gaps
import ./kinds { Kind }
import ./live_watch
import ./notebook { Notebook, Post }
import ./pattern { Pattern }
import ./rough { RoughTime }
import ./spans { Span }

pub type Outlook =
  | blank  // No eruption has been noted.
  | learning(kind: Kind, waits_missing: Int)
  | playing(since: Int)
  | upcoming(Post)
  | open(Post)
  | overdue(Post)           // The window has closed, and somebody has watched since it last played.
  | lost(Post, RoughTime?)  // The window has closed, and the eruption may have gone unseen.

// `playing_since` is the minute when the stopwatch was started, if it's running.
pub fn Outlook.at(now: Minute, notebook: Notebook, playing_since: Int?) -> Outlook {
  // Visitors are shown the window that's scored, and are told rightly where they stand in it.
  claim match result {
    :upcoming(post) => notebook.board() == post and now < post.forecast.window.opens
    :open(post) =>
      notebook.board() == post and post.forecast.window.opens <= now <= post.forecast.window.closes
    :overdue(post) | :lost(post, _) =>
      notebook.board() == post and post.forecast.window.closes < now
    :playing(since) => playing_since == since
    :blank | :learning(_, _) => notebook.board() is none
  }

  // They're told that it hasn't played yet just when somebody has watched since it last did,
  // however early that began, and nobody has started the stopwatch for it.
  claim if result is :overdue(post) | :lost(post, _) {
    last = post.forecast.after
    is_untimed = if playing_since is some(since) { since <= last.start }
    is_watched = every minute in last.start - last.give_or_take..now {
      is_attended(minute, notebook, now)
    }

    (result is :overdue(_)) == (is_watched and is_untimed)
  }

  // They're never told that it played unseen while somebody was there, or while it's being timed.
  claim if result is :lost(_, some(time)) {
    playing_since is none
      and every minute in time.unseen { minute < now and not is_attended(minute, notebook, now) }
  }

  // Otherwise they get the sum, from the closed window's best guess and the usual wait.
  claim if result is :lost(post, found) and playing_since is none {
    match usual_wait(notebook.evidence()) {
      some(wait) => is_summed_from(found, post.forecast.window.likely, wait, notebook, now)
      none => found is none
    }
  }

  evidence = notebook.evidence()
  if playing_since is some(since) and now - since <= longest_play(evidence) {
    return :playing(since)
  }

  post = notebook.board() else {
    last = evidence.eruptions.last() else return :blank
    pattern = Pattern.learn(evidence)
    kind = pattern.kind_of(last)
    return :learning(kind, pattern.waits_missing(kind))
  }

  window = post.forecast.window
  if now < window.opens { return :upcoming(post) }
  if now <= window.closes { return :open(post) }
  if playing_since is some(since) and since > post.forecast.after.start { return :lost(post, none) }

  // For the board alone, a volunteer who is on watch is taken to be there still.
  var watches = copy evidence.watches
  if live_watch.current(notebook) is some(live) and not live.has_lapsed(notebook, now) {
    watches.push(Span { from: live.watch.to, to: now })
  }

  since_it_played = Span { from: post.forecast.after.earliest(), to: now }
  if spans.is_watched(since_it_played, watches) { return :overdue(post) }
  if playing_since is not none { return :lost(post, none) }
  wait = usual_wait(evidence) else return :lost(post, none)
  time = RoughTime.at(now, window.likely, wait, watches)
  prove every minute in window.likely..now {
    spans.covers(watches, minute) == is_attended(minute, notebook, now)
  }

  :lost(post, time)
}

// Nobody knows what kind an unseen eruption was, so this goes by the waits after both.
fn usual_wait(evidence: Evidence) -> Int? {
  // It's the middle one of the last 60 certain waits, or the longer of two in the middle.
  spec waits = pattern.latest_after(:unsorted, gaps.certain_waits(evidence), none)
  claim (result is none) == (waits.size < 3)
  claim if result is some(wait) { wait >= 1 and pattern.has_rank(wait, waits.size / 2, waits) }

  Pattern.learn(evidence).rhythm(:unsorted)?.usual
}

// The minute was watched, or comes after the last press on a live watch that hasn't lapsed.
spec fn is_attended(minute: Int, notebook: Notebook, now: Minute) -> Bool {
  notebook.is_watched(minute)
    or live_watch.current(notebook) is some(live)
      and not live_watch.is_lapsed(live.watch, notebook, now)
      and live.watch.to <= minute
}

// There's a rough time unless it would suppose more than three eruptions, or one that somebody
// would have seen.
spec fn is_summed_from(
  found: RoughTime?,
  best_guess: Int,
  wait: Int,
  notebook: Notebook,
  now: Minute,
) -> Bool {
  unseen = rough.supposed(now, best_guess, wait)
  is_possible = unseen.size <= 3
    and every minute in unseen { not is_attended(minute, notebook, now) }
  time = found else return not is_possible
  is_possible and time.unseen == unseen and unseen.last() == time.around - wait
}

// A stopwatch that has run for more minutes than this has probably been forgotten. It goes by the
// third longest eruption, since a longer one may be a stopwatch that was forgotten before.
fn longest_play(evidence: Evidence) -> Int {
  lengths = evidence.eruptions.filter_map(eruption => eruption.length).sorted()
  seconds: Int = lengths.get(lengths.size - 3) else 0
  max(2 * seconds / 60, 60)
}
