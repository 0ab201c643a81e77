// Short ways to write entries in the rules' tests.
import ./entries { Entry, Eruption, Leeway, Minute, Seconds, Watch }

pub fn seen(start: Minute, length: Seconds? = none, give_or_take: Leeway = 0) -> Entry {
  Entry { fact: :eruption(Eruption { start, give_or_take, length }) }
}

pub fn watched(from: Minute, to: Minute) -> Entry { Entry { fact: :watch(Watch { from, to }) } }
