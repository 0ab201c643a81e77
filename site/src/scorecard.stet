// How the windows that were posted have fared.
import fields
import extra/data_table { Query }
import ./clock
import ./rules/score { Score, Tally, Verdict }
import ./scale { Scale }
import ./words { window_text, with_leeway }

const windows_drawn = 48

pub view Scorecard(scores: List<Score>) {
  live tally = score.tally(scores)
  live scored = scores.filter(each => each.verdict.is_scored())

  <header class="intro">
    <div>
      <h2>{headline(@tally)}</h2>
      <p>
        "Each window is judged as it was posted, from the entries that existed at the time. It counts only if it went up before it opened, and someone watched until it was settled. Only the first window for a wait is scored."
      </p>
    </div>
    <dl class="tally">
      <div><dt>"Hit"</dt><dd class="hit">{@tally.hits.with_commas()}</dd></div>
      <div><dt>"Early"</dt><dd>{@tally.early.with_commas()}</dd></div>
      <div><dt>"Late"</dt><dd>{@tally.late.with_commas()}</dd></div>
      <div><dt>"Not scored"</dt><dd>{(scores.size - @tally.scored()).with_commas()}</dd></div>
    </dl>
  </header>
  if not @scored.is_empty() {
    <Chart scores={@scored[max(@scored.size - windows_drawn, 0)..].list()}/>
  }
  <ScoreTable scores={scores}/>
}

fn headline(tally: Tally) -> Text {
  if tally.scored() == 0 { return "No window has been scored yet" }
  "{tally.hits.with_commas()} of {tally.scored().with_noun("window", "windows")} caught the eruption"
}

// How many minutes after the best guess it erupted.
fn error_of(scored: Score) -> Int? { (try scored.next).start - scored.post.forecast.window.likely }

view Chart(scores: List<Score>) {
  live reach = scores.map(each => reach_of(each)).max() else 1
  live up = Scale.between(-@reach, @reach)

  <figure>
    <figcaption>
      "Minutes after the best guess, for the last {scores.size.with_noun("window", "windows")} scored"
    </figcaption>
    <div class="chart" role="img" aria-label="Each window, and when the eruption came">
      for tick in @up.ticks([1, 2, 5, 10, 20, 30, 60]) {
        <div class="level" class.zero={tick == 0} style.bottom="{@up.at(tick)}%">
          <span>"{tick}"</span>
        </div>
      }
      for each in scores key each.line {
        window = each.post.forecast.window
        <div
          class="column kind-{each.post.forecast.kind.name}"
          data-tip="{clock.date_text(window.opens)}, {window_text(each.post)}: {each.verdict.label}"
        >
          <div
            class="bar"
            style.bottom="{@up.at(window.opens - window.likely)}%"
            style.height="{@up.distance(window.opens, window.closes)}%"
          ></div>
          <div
            class="outcome {each.verdict.name}"
            style.bottom="{@up.at((error_of(each) else @reach).clamp(-@reach, @reach))}%"
          ></div>
        </div>
      }
    </div>
    <ul class="legend">
      <li><i class="bar kind-unsorted"></i>"The window, colored by the eruption before it"</li>
      <li><i class="outcome kind-unsorted"></i>"It erupted inside"</li>
      <li><i class="outcome late"></i>"It missed"</li>
    </ul>
  </figure>
}

// A wild miss is drawn at the chart's edge, so that it doesn't flatten every window.
fn reach_of(scored: Score) -> Int {
  window = scored.post.forecast.window
  widest = max(window.likely - window.opens, window.closes - window.likely)
  min(max(widest, (error_of(scored) else 0).abs()), 3 * widest) + 2
}

data Row { line: Int, posted: Moment, window: Text, waits: Int, erupted: Text, result: Text }
Row is fields.Fields

fn row_for(scored: Score) -> Row {
  Row {
    line: scored.line,
    posted: clock.moment_of(scored.post.posted_at),
    window: window_text(scored.post),
    waits: scored.post.forecast.waits,
    erupted: outcome_text(scored),
    result: scored.verdict.label,
  }
}

fn outcome_text(scored: Score) -> Text {
  if scored.verdict == :unwatched { return "Part of the wait was unwatched" }
  if scored.next is some(eruption) {
    return with_leeway(clock.time_text(eruption.start), eruption.give_or_take)
  }

  match scored.verdict {
    :late | :second_window => "Not while it was watched"
    :replaced => "A new window went up first"
    :out_of_date => "It didn’t count from the latest eruption"
    else => "Nothing noted yet"
  }
}

view ScoreTable(scores: List<Score>) {
  var query = Query { page_size: 10 }
  live columns = [
    data_table.column("posted", "Posted"),
    data_table.column("window", "Window", sortable: false),
    data_table.column("waits", "Waits known then"),
    data_table.column("erupted", "Erupted", sortable: false),
    data_table.column("result", "Result", filter: true, cell_class: "card-top"),
  ]
  live table = data_table.table(
    scores.reversed().map(row_for),
    row => "{row.line}",
    @columns,
    @query,
    on.query: @query = value,
  )

  <data_table.DataTable
    table={@table}
    label="Windows"
    empty="Each window will be listed here as it’s posted."
  >
    view cell(row, field) {
      match field {
        "posted" => "{clock.date_and_time_text(clock.minute_of(row.posted))}"
        "result" => <span
          class="badge"
          class.success={row.result == Verdict.hit.label}
          class.danger={row.result == Verdict.early.label or row.result == Verdict.late.label}
        >
          {row.result}
        </span>
        else => "{@table.cell_text(row, field)}"
      }
    }
  </data_table.DataTable>
}
