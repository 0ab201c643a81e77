// A rough time for visitors, once a window has gone by unseen. It's only ever shown, so nothing
// that's posted, scored or learned depends on it.
import ./spans { Span, covers }

// Each wait that's added makes the time less sure.
const most_waits_added = 3

// The next eruption may come `around` this minute, if the geyser played at each of the `unseen`.
pub data RoughTime { around: Int, unseen: List<Int> }

pub fn RoughTime.at(now: Int, best_guess: Int, usual_wait: Int, watches: [Span]) -> RoughTime? {
  var unseen = List<Int>(), around = best_guess
  for _ in 0..most_waits_added {
    // Whoever was watching would have seen it, and every later time rests on this one.
    if covers(watches, around) { return none }
    unseen.push(around)
    around += usual_wait
    if now <= around + usual_wait / 4 { return RoughTime { around, unseen } }
  }

  none
}
