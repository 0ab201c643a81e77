// What has been learned: each eruption's length, plotted against the wait that followed it.
import ./clock
import ./rules/gaps { Gap }
import ./rules/kinds { Kind }
import ./rules/pattern { Pattern }
import ./rules/study { Study }
import ./scale { Scale }
import ./words { length_text, minutes_text }

const length_steps: List<Int> = [1, 5, 10, 30, 60, 120, 300, 600, 1800, 3600]
const wait_steps: List<Int> = [1, 2, 5, 10, 20, 30, 60, 120, 360, 720]

// A gap that followed a timed eruption.
data Point { length: Int, gap: Gap, is_certain: Bool }

pub view Waits(study: Study) {
  live points = points_in(study)

  <header class="intro">
    <div>
      <h2>"How one eruption sets the next wait"</h2>
      <p>
        if study.pattern.cut is none {
          "So far the lengths don’t fall into a short group and a long one. "
        }
        "Only a wait that was watched from start to finish is learned from, since any other could hide an eruption."
      </p>
    </div>
  </header>
  <div class="waits">
    if @points.is_empty() {
      <p class="empty">
        "Time an eruption and stay for the next, and the first dot will appear here."
      </p>
    } else {
      <Plot points={@points} pattern={study.pattern}/>
    }
    <div class="lessons">
      if study.pattern.cut is some(cut) {
        <Lesson
          pattern={study.pattern}
          kind={:short}
          title="After a short one, under {length_text(cut)}"
        />
        <Lesson
          pattern={study.pattern}
          kind={:long}
          title="After a long one, {length_text(cut)} or more"
        />
        <Lesson pattern={study.pattern} kind={:unsorted} title="After one that wasn’t timed"/>
      } else {
        <Lesson pattern={study.pattern} kind={:unsorted} title="After any eruption"/>
      }
    </div>
  </div>
}

// A whole night's gap would squash the rest of the plot, so only those up to about two waits are
// drawn.
fn points_in(study: Study) -> List<Point> {
  longest = 2 * (study.pattern.rhythm(:unsorted)?.longest else 0)
  study.gaps.filter_map(read => {
    is_certain = read.reading == :certain
    if not is_certain and read.gap.minutes() > longest { return none }
    some(Point { length: try read.gap.before.length, gap: read.gap, is_certain })
  })
}

view Lesson(pattern: Pattern, kind: Kind, title: Str) {
  <div class="lesson kind-{kind.name}">
    <h3>{title}</h3>
    if pattern.rhythm(kind) is some(rhythm) {
      <p class="usual">{minutes_text(rhythm.usual)}</p>
      <p class="muted">
        "{minutes_text(rhythm.shortest)} to {minutes_text(rhythm.longest)}, from {rhythm.waits} waits"
      </p>
    } else {
      <p class="muted">
        "Needs {pattern.waits_missing(kind).with_noun("more watched wait", "more watched waits")}"
      </p>
    }
  </div>
}

view Plot(points: List<Point>, pattern: Pattern) {
  live plotted: List<Kind> = if pattern.cut is none { [:unsorted] } else { [:short, :long] }
  live rhythms = @plotted.filter_map(kind => pattern.rhythm(kind))
  live across =
    Scale.around(points.map(point => point.length) + [pattern.cut else points[0].length])
  live up = Scale.around(
    points.map(point => point.gap.minutes())
      + @rhythms.map(rhythm => rhythm.shortest)
      + @rhythms.map(rhythm => rhythm.longest)
  )

  <figure>
    <p class="axis-title">"Minutes until the next eruption"</p>
    <div class="plot" role="img" aria-label="Each eruption’s length against the wait that followed">
      for tick in @up.ticks(wait_steps) {
        <div class="level" style.bottom="{@up.at(tick)}%"><span>"{tick}"</span></div>
      }
      for tick in @across.ticks(length_steps) {
        <span class="length" style.left="{@across.at(tick)}%">{length_text(tick)}</span>
      }
      for kind in @plotted {
        <Band pattern={pattern} kind={kind} across={@across} up={@up}/>
      }
      if pattern.cut is some(cut) { <div class="cut" style.left="{@across.at(cut)}%"></div> }
      for index, point in points key index {
        <div
          class="dot kind-{pattern.kind_of(point.gap.before).name}"
          class.ignored={not point.is_certain}
          style.left="{@across.at(point.length)}%"
          style.bottom="{@up.at(point.gap.minutes())}%"
          data-tip={describe(point)}
        ></div>
      }
    </div>
    <p class="axis-title below">"How long it played, in minutes and seconds"</p>
    <ul class="legend">
      <li><i class="dot kind-unsorted"></i>"A certain wait"</li>
      <li><i class="dot ignored"></i>"Partly unwatched or too rough, so left out"</li>
      <li><i class="band kind-unsorted"></i>"The window"</li>
    </ul>
  </figure>
}

view Band(pattern: Pattern, kind: Kind, across: Scale, up: Scale) {
  rhythm = pattern.rhythm(kind) else return
  cut = pattern.cut else across.low
  (from, to) = if kind == :short { (across.low, cut) } else { (cut, across.high) }

  <div
    class="band kind-{kind.name}"
    style.left="{across.at(from)}%"
    style.width="{across.distance(from, to)}%"
    style.bottom="{up.at(rhythm.shortest)}%"
    style.height="{up.distance(rhythm.shortest, rhythm.longest)}%"
  ></div>
}

fn describe(point: Point) -> Text {
  played = "{clock.date_and_time_text(point.gap.before.start)}: played {length_text(point.length)}"
  "{played}, then {minutes_text(point.gap.minutes())}"
}
