// What volunteers write down: the eruptions that they saw, and the hours when they were there.
import json { Json }
import ./spans { Span }

// This is the last minute of the year 9999, after which a date can't be shown.
const last_minute = 4_223_371_679

pub type Minute = Int where 0 <= it <= last_minute
pub type Leeway = Int where 0 <= it <= 60
pub type Seconds = Int where 1 <= it <= 86_400

// An eruption began at `start`, give or take some minutes. Its length is none if nobody timed it.
pub data Eruption { start: Minute, give_or_take: Leeway = 0, length: Seconds? = none }

// A watch is live from Start watching until it's ended, even if it has lapsed. It counts only as
// far as `to`, which is its last press.
pub data Watch { from: Minute, to: Minute, is_live: Bool = false } where from <= to
pub Watch is Json { is_live as "is_open" }  // That's its name in what's saved.

pub type Fact = eruption(Eruption) | watch(Watch)

pub data Entry { fact: Fact, observer: Text = "", note: Text = "" }
pub Entry is Json

pub fn Eruption.earliest(self) -> Int { @start - @give_or_take }

pub fn Eruption.latest(self) -> Int { @start + @give_or_take }

pub fn Eruption.whole_minutes(self) -> Int { Int(@length else 0) / 60 }

// Another account that could have begun by this minute may be of the same eruption.
pub fn Eruption.reach(self) -> Int { @latest() + max(@whole_minutes(), 2) }

// Two people who note one eruption would otherwise teach the notebook a wait of a minute or two.
pub fn Eruption.may_be(self, other: Eruption) -> Bool {
  @earliest() <= other.reach() and other.earliest() <= @reach()
}

pub fn Watch.span(self) -> Span {
  claim result.from == @from and result.to == @to

  Span { from: @from, to: @to }
}

pub fn Entry.eruption(self) -> Eruption? {
  if @fact is :eruption(eruption) { eruption } else { none }
}

pub fn Entry.watch(self) -> Watch? {
  if @fact is :watch(watch) { watch } else { none }
}

pub fn is_live(entry: Entry?) -> Bool { entry?.fact is some(:watch(watch)) and watch.is_live }

// The minute of a live watch's last press. Other entries have none.
pub fn Entry.last_press(self) -> Minute? {
  if @fact is :watch(watch) and watch.is_live { watch.to } else { none }
}

// The entry as it goes to another device, where a live watch is just its hours so far.
pub fn Entry.as_hours(self) -> Entry {
  claim not is_live(result) and result.watch()?.span() == @watch()?.span()
  claim (result.eruption(), result.observer, result.note) == (@eruption(), @observer, @note)

  watch = @watch() else return self
  Entry { ..self, fact: :watch(Watch { from: watch.from, to: watch.to }) }
}

// The first minute at which it could have been noted, since an eruption has to be over by then.
pub fn Entry.over_at(self) -> Int {
  match @fact {
    :eruption(eruption) => max(eruption.start, eruption.earliest() + eruption.whole_minutes())
    :watch(watch) => watch.to
  }
}

// The entries as the rest of the rules read them, with the eruptions in the order they happened.
pub type Evidence { pub readonly eruptions: List<Eruption>, pub readonly watches: List<Span> }
  claim every later in 0..@eruptions.size {
    every earlier in 0..later { @eruptions[earlier].start <= @eruptions[later].start }
  }

pub fn Evidence.of(entries: [Entry]) -> Evidence {
  claim is_permutation(result.eruptions, entries.filter_map(entry => entry.eruption()))
  claim result.watches == entries.filter_map(entry => entry.watch()).map(watch => watch.span())

  var eruptions = entries.filter_map(entry => entry.eruption())
  eruptions.sort_by(eruption => eruption.start)
  watches = entries.filter_map(entry => entry.watch()).map(watch => watch.span())
  Evidence { eruptions, watches }
}
