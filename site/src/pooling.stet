// The question that's asked when a backup has other notes on one of our geysers.
import icons { Icon }
import widgets/dialog
import widgets/toasts
import ./clock
import ./rules/entries { Entry }
import ./rules/intake { Namesake }
import ./rules/news { News }
import ./rules/park { Geyser }
import ./rules/pool { Plan }
import ./saved
import ./words { length_text, with_leeway }

// A longer list starts folded, so that the question still fits a phone.
const most_unfolded = 4

var unanswered: List<Namesake> = []

pub fn ask_about(namesakes: [Namesake]) { @unanswered.extend(namesakes) }

// Another tab may have removed a geyser, and then there's nothing to ask about it.
pub view PoolingQuestions() {
  if @unanswered.first_where(each => saved.park.find(each.id) is not none) is some(namesake)
      and saved.park.find(namesake.id) is some(ours) {
    <Question
      key={ours.id}
      ours={ours}
      namesake={namesake}
      on.close={@unanswered.retain(each => each.id != ours.id)}
    />
  }
}

view Question(ours: Geyser, namesake: Namesake, on.close) {
  live plan = Plan.of(ours.notebook, namesake.theirs.notebook)
  live news = News.of(@plan)
  live is_too_soon = @plan.until > clock.now
  live title = "Pool the notes on {ours.name}?"

  fn pool_notes() {
    saved.pool_notes(namesake) catch not_yet {
      return toasts.show(too_soon_text(not_yet.until), kind: :error, duration: 10s)
    }

    toasts.show("Pooled the notes on {ours.name}.", kind: :success)
    on.close()
  }

  fn keep_both() {
    toasts.show("Brought in {saved.keep_both(namesake)}.", kind: :success)
    on.close()
  }

  <dialog.Dialog class="question" aria-label={@title} data-guards-taps="" on.close={on.close()}>
    <header>
      <h2>{@title}</h2>
      <button class="ghost icon" aria-label="Close" on.click={on.close()}>
        <Icon name={icons.x}/>
      </button>
    </header>
    <div class="news">
      if @is_too_soon {
        <p class="alert warning" role="alert">{too_soon_text(@plan.until)}</p>
      }
      <p class="muted">
        "Pooling joins this backup’s notes to yours, and can’t be undone. Keeping both adds them as a separate geyser."
      </p>
      <Changes news={@news}/>
    </div>
    <footer>
      <button on.click={keep_both()}>"Keep both"</button>
      <button class="primary" disabled={@is_too_soon} on.click={pool_notes()}>
        "Pool the notes"
      </button>
    </footer>
  </dialog.Dialog>
}

fn too_soon_text(until: Int) -> Text {
  "These notes can’t be pooled yet. They run to {clock.when_text(until)}, and this device’s clock says {clock.time_text(clock.now)}. Check both clocks, or wait until then."
}

view Changes(news: News) {
  <Entries verb="Adds" entries={news.added}/>
  <Group
    title="Corrects {counted(news.corrected.map(each => each.after))}"
    size={news.corrected.size}
  >
    for index, each in news.corrected key index {
      <li><Told label="Now" entry={each.before}/><Told label="Becomes" entry={each.after}/></li>
    }
  </Group>
  <Entries verb="Crosses out" entries={news.crossed_out}/>
  <Entries verb="Restores" entries={news.restored}/>
  <Group
    title="Takes {news.pairs.size.with_noun("pair of accounts", "pairs of accounts")} for one eruption{if news.pairs.size > 1 { " each" } else { "" }}"
    size={news.pairs.size}
  >
    for index, pair in news.pairs key index {
      <li><Told label="Stands" entry={pair.standing}/><Told label="Other" entry={pair.other}/></li>
    }
  </Group>
  <Entries verb="Lists as crossed out" entries={news.already_crossed_out}/>
}

view Entries(verb: Str, entries: List<Entry>) {
  <Group title="{verb} {counted(entries)}" size={entries.size}>
    for index, entry in entries key index { <li><Told entry={entry}/></li> }
  </Group>
}

view Group(title: Str, size: Int, children: view()) {
  if size > 0 {
    <details open={size <= most_unfolded}>
      <summary>{title}</summary>
      <ul>children()</ul>
    </details>
  }
}

view Told(entry: Entry, label: Str = "") {
  words = [entry.observer, entry.note].filter(text => not text.is_blank())

  <p class="told">
    if label != "" { <b>"{label} "</b> }
    <span>
      {fact_text(entry)}
      if not words.is_empty() { " " <small class="muted">{words.join(": ")}</small> }
    </span>
  </p>
}

fn fact_text(entry: Entry) -> Text {
  match entry.fact {
    :eruption(eruption) => {
      began = with_leeway(clock.when_text(eruption.start), eruption.give_or_take)
      length = eruption.length.map(seconds => "lasting {length_text(seconds)}") else "not timed"
      "Eruption at {began}, {length}"
    }
    :watch(watch) => "Watch from {clock.when_text(watch.from)} to {clock.when_text(watch.to)}"
  }
}

fn counted(entries: [Entry]) -> Text {
  eruptions = entries.count(entry => entry.fact is :eruption(_))
  var parts = List<Text>()
  if eruptions > 0 { parts.push(eruptions.with_noun("eruption", "eruptions")) }
  if eruptions < entries.size {
    parts.push((entries.size - eruptions).with_noun("watch", "watches"))
  }

  parts.join(" and ")
}
