// The controls for a volunteer who is at the geyser.
import icons { Icon }
import ./clock
import ./forms { EruptionForm, WatchForm }
import ./notices
import ./rules/entries { Watch }
import ./rules/live_watch { LiveWatch }
import ./rules/park { Geyser }
import ./saved
import ./words { length_text }

pub view Desk(geyser: Geyser) {
  <section class="panel desk" aria-label="Field desk" data-guards-taps="">
    <div class="shift" tabindex="-1">
      if live_watch.current(geyser.notebook) is some(current) {
        <OnWatch geyser={geyser} current={current}/>
      } else {
        <NoWatch geyser_id={geyser.id}/>
      }
    </div>
    <Stopwatch geyser={geyser}/>
    <PaperNotes geyser_id={geyser.id}/>
  </section>
}

view PaperNotes(geyser_id: Int) {
  var is_adding_eruption = false
  var is_adding_watch = false

  <div class="paper">
    <p class="muted">"Add something from earlier"</p>
    <div class="buttons">
      <button aria-label="Add an eruption" on.click={@is_adding_eruption = true}>
        <Icon name={icons.plus}/>"Eruption"
      </button>
      <button aria-label="Add watch hours" on.click={@is_adding_watch = true}>
        <Icon name={icons.plus}/>"Watch hours"
      </button>
    </div>
    if @is_adding_eruption {
      <EruptionForm geyser_id={geyser_id} on.close={@is_adding_eruption = false}/>
    }
    if @is_adding_watch {
      <WatchForm geyser_id={geyser_id} on.close={@is_adding_watch = false}/>
    }
  </div>
}

view NoWatch(geyser_id: Int) {
  <h2 class="status">"Nobody is on watch"</h2>
  <p class="muted">"Waits are only learned while someone is."</p>
  <form
    class="buttons"
    on.submit={saved.begin_watch(geyser_id) catch e { notices.show_refusal(e) }}
  >
    <input
      aria-label="Your name"
      placeholder="Your name"
      value={saved.observer}
      on.input={saved.sign_as(value)}
    />
    <button>"Start watching"</button>
  </form>
}

fn who(current: LiveWatch) -> Text {
  if current.entry.observer.is_blank() { "Someone" } else { current.entry.observer }
}

view OnWatch(geyser: Geyser, current: LiveWatch) {
  // The watch as it was when End watch had to ask, so that any press since drops the question.
  var asked_about: Watch? = none
  live is_ending = @asked_about == current.watch and current.is_in_doubt(geyser.notebook, clock.now)
  live has_lapsed = current.has_lapsed(geyser.notebook, clock.now)

  fn end() {
    if current.is_in_doubt(geyser.notebook, clock.read()) {
      @asked_about = current.watch
    } else {
      saved.end_watch(geyser.id) catch e { notices.show_refusal(e) }
    }
  }

  if @has_lapsed or @is_ending {
    <Question
      geyser_id={geyser.id}
      current={current}
      has_lapsed={@has_lapsed}
      is_ending={@is_ending}
    />
  } else {
    <Watching geyser_id={geyser.id} current={current} on.end={end()}/>
  }
}

view Watching(geyser_id: Int, current: LiveWatch, on.end) {
  <h2 class="status success">"{who(current)} is on watch"</h2>
  <p class="muted">
    "Watched from {clock.when_text(current.watch.from)} to {clock.when_text(current.watch.to)} so far."
  </p>
  <div class="buttons">
    <button on.click={saved.vouch(geyser_id) catch e { notices.show_refusal(e) }}>
      "Still here"
    </button>
    <button on.click={on.end()}>"End watch"</button>
  </div>
}

// It isn't a dialog, since the geyser may play while it's being asked.
view Question(geyser_id: Int, current: LiveWatch, has_lapsed: Bool, is_ending: Bool) {
  fn stayed() {
    if is_ending { saved.vouch_and_end_watch(geyser_id) } else { saved.vouch(geyser_id) }
  }

  <h2 class="status warning">
    if has_lapsed { "{who(current)} left a watch open" } else { "{who(current)} may have left" }
  </h2>
  <p class="muted">"Nothing after {clock.when_text(current.watch.to)} counts as watched yet."</p>
  if is_ending {
    <p class="muted">"Did they stay? Either answer ends the watch."</p>
  }
  <div class="buttons">
    if current.can_reach(clock.now) {
      <button on.click={stayed() catch e { notices.show_refusal(e) }}>
        "I never left"
      </button>
    }
    <button on.click={saved.end_watch(geyser_id) catch e { notices.show_refusal(e) }}>
      "End it there"
    </button>
  </div>
}

view Stopwatch(geyser: Geyser) {
  fn start() {
    saved.start_stopwatch(geyser.id) catch e { return notices.show_refusal(e) }
    Window.focus("stop")
  }

  fn stop(saw_the_end: Bool) {
    noted = saved.stop_stopwatch(geyser.id, saw_the_end) catch e { return notices.show_refusal(e) }
    if noted is some(id) { notices.offer_undo("Eruption noted.", geyser.id, id, none) }
  }

  <div class="stopwatch" tabindex="-1">
    if geyser.playing_since is some(since) {
      <Elapsed since={since}/>
      <button id="stop" class="primary stop" on.click={stop(true)}>"It has stopped"</button>
      <div class="buttons">
        <button on.click={stop(false)}>"Missed the end"</button>
        <button on.click={saved.cancel_stopwatch(geyser.id)}>"False alarm"</button>
      </div>
    } else {
      <button class="primary start" on.click={start()}>
        <Icon name={icons.timer}/>"It’s erupting!"
      </button>
      <p class="muted">
        "Press as it starts and again as it stops. Its length sets the next wait."
      </p>
    }
  </div>
}

view Elapsed(since: Moment) {
  var now = Clock.now()

  task tick {
    loop {
      await sleep(250ms)
      @now = Clock.now()
    }
  }

  <div role="timer" class="elapsed">{length_text(max((@now - since).ms() / 1000, 0))}</div>
}
