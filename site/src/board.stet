// The prediction board, which is what visitors read.
import ./clock
import ./rules/notebook { Post }
import ./rules/outlook { Outlook }
import ./rules/park { Geyser }
import ./scale { Scale }
import ./scene { Activity, Scene }
import ./words { eruption_text, minutes_text, window_text }

pub view Board(geyser: Geyser) {
  live playing_since = geyser.playing_since.map(moment => Int(clock.minute_of(moment)))
  live outlook = Outlook.at(clock.now, geyser.notebook, @playing_since)

  <section
    class="board"
    class.is-rough={@outlook is :lost(_, some(_))}
    aria-label="Prediction for {geyser.name}"
  >
    <Scene activity={activity_in(@outlook)}/>
    <div class="notice">
      <h2>{geyser.name}</h2>
      <p class="headline"><Headline outlook={@outlook}/></p>
      <p class="detail"><Detail outlook={@outlook}/></p>
    </div>
    if @outlook is :upcoming(post) | :open(post) | :overdue(post) { <WindowStrip post={post}/> }
  </section>
}

fn activity_in(outlook: Outlook) -> Activity {
  match outlook {
    :playing(_) => :playing
    :open(_) | :overdue(_) => :splashing
    else => :steaming
  }
}

view Headline(outlook: Outlook) {
  match outlook {
    :blank => "Nothing noted yet"
    :learning(_, _) => "Still learning"
    :playing(_) => "Erupting now"
    :upcoming(post) | :open(post) => { {window_text(post)} }
    :overdue(_) => "Overdue"
    :lost(_, some(rough)) => {
      "Perhaps around " <span class="when">{clock.when_text(rough.around)}</span>
    }
    :lost(_, none) => "No window just now"
  }
}

view Detail(outlook: Outlook) {
  match outlook {
    :blank => "Start a watch, and time the next eruption."
    :learning(kind, missing) => {
      needed = missing.with_noun("more wait", "more waits")
      after = if kind == :unsorted { "" } else { " after a {kind.name} eruption" }
      "It needs {needed}{after}, watched from start to finish, before it can post a window."
    }
    :playing(since) => "It began at {clock.when_text(since)}."
    :upcoming(post) => {
      window = post.forecast.window
      "The next window opens in {minutes_text(window.opens - clock.now)}. {best_guess(post)}"
    }
    :open(post) => "The window is open, so stay close. {best_guess(post)}"
    :overdue(post) => {
      closed = clock.when_text(post.forecast.window.closes)
      "The window closed at {closed}, and it hasn’t played yet."
    }
    :lost(_, some(rough)) => {
      "It probably played unseen at about "
      for index, minute in rough.unseen key index {
        if index > 0 {
          if index < rough.unseen.size - 1 { ", " } else { " and " }
        }
        <span class="when">{clock.when_text(minute)}</span>
      }
      ". This is only a rough time, until an eruption is seen."
    }
    :lost(post, none) => {
      closed = clock.when_text(post.forecast.window.closes)
      "The last window closed at {closed}, and it may have played unseen. The next eruption that’s noted will post a new one."
    }
  }
}

fn best_guess(post: Post) -> Text {
  "The best guess is {clock.when_text(post.forecast.window.likely)}."
}

// A line from the last eruption to a little past the window, with the present marked on it.
view WindowStrip(post: Post) {
  forecast = post.forecast
  (start, window) = (forecast.after.start, forecast.window)
  scale = Scale.between(start, max(window.closes + 1, clock.now) + (window.closes - start) / 12)
  now = scale.at(max(clock.now, start))

  <div class="strip">
    <div class="track" aria-hidden="true">
      <div class="elapsed" style.width="{now}%"></div>
      <div
        class="window"
        style.left="{scale.at(window.opens)}%"
        style.width="{scale.distance(window.opens, window.closes + 1)}%"
      ></div>
      <div class="now" style.left="{now}%"><span>"now"</span></div>
    </div>
    <p class="basis">
      <span>"Last seen at {eruption_text(forecast.after, forecast.kind)}"</span>
      <span>"Learned from {forecast.waits} watched waits"</span>
    </p>
  </div>
}
