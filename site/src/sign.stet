// Every geyser's board and nothing else, for a screen that visitors can see. It follows what's
// noted in any other tab of the same browser.
import ./board { Board }
import ./clock
import ./rules/park { Geyser }
import ./rules/score
import ./saved

pub view Sign(back_to: Int) {
  // Visitors are never sent to wait for a made-up geyser along with the real ones.
  live real = saved.park.geysers.filter(geyser => not geyser.is_example)

  <main class="sign dark">
    <header>
      <h1>
        if @real.is_empty() { "An example sign" } else { "Next eruptions" }
      </h1>
      <a href="/?geyser={back_to}">"Back to the notebook"</a>
      <p class="time">{clock.time_text(clock.now)}</p>
    </header>
    <div class="boards">
      for geyser in if @real.is_empty() { saved.park.geysers } else { @real } {
        <div class="posting">
          <Board geyser={geyser}/>
          <Record geyser={geyser}/>
        </div>
      }
    </div>
  </main>
}

view Record(geyser: Geyser) {
  live tally = score.tally(score.all(geyser.notebook.lines, geyser.notebook.evidence()))

  <p class="record">
    if @tally.scored() > 0 {
      "Right {@tally.hits.with_commas()} of {@tally.scored().with_noun("time", "times")} so far. "
    }
    "Geysers keep their own time, so come early."
  </p>
}
