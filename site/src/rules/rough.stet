// A rough time for visitors, once a window has gone by unseen. It's only ever shown, so nothing
// that's posted, scored or learned depends on it.
import ./spans { Span, covers }

// Each wait that's added makes the time less sure.
const most_waits_added = 3

// The next eruption may come `around` this minute, if the geyser played at each of the `unseen`.
pub data RoughTime { around: Int, unseen: List<Int> }

pub fn RoughTime.at(now: Int, best_guess: Int, usual_wait: Int, watches: [Span]) -> RoughTime? {
  proved require usual_wait >= 1 and best_guess < now
  spec minutes = supposed(now, best_guess, usual_wait)
  claim (result is not none)
    == (minutes.size <= 3 and every minute in minutes { not covers(watches, minute) })
  claim if result is some(rough) {
    rough.unseen == minutes and minutes.last() == rough.around - usual_wait
  }

  // Visitors are never told that it played while somebody was watching, or at a time still to come.
  claim if result is some(rough) {
    every minute in rough.unseen { not covers(watches, minute) and best_guess <= minute < now }
  }

  var unseen = List<Int>(), around = best_guess
  for _ in 0..most_waits_added {
    // Whoever was watching would have seen it, and every later time rests on this one.
    if covers(watches, around) { return none }
    unseen.push(around)
    around += usual_wait
    if now <= around + usual_wait / 4 { return RoughTime { around, unseen } }
  }

  none
}

// The sum supposes an eruption at the best guess, and at each rough time that's more than a quarter
// of a wait ago.
pub spec fn supposed(now: Int, best_guess: Int, wait: Int) -> [Int] {
  claim if wait >= 1 and best_guess < now {
    every minute in result { best_guess <= minute < now }
  }

  rough_times = [best_guess + wait, best_guess + 2 * wait, best_guess + 3 * wait]
  [best_guess] + rough_times.filter(time => 4 * (now - time) > wait)
}
