// Every entry, with what the notebook makes of the gap before it. Entries are corrected here.
import fields
import icons { Icon }
import extra/data_table { Query }
import ./clock
import ./forms { EruptionForm, Original, WatchForm }
import ./notices
import ./rules/entries { Entry, Eruption }
import ./rules/missed { ReadGap }
import ./rules/notebook { Notebook, Status }
import ./rules/park { Geyser }
import ./rules/study { Study }
import ./saved
import ./words { length_text, minutes_text, with_leeway }

data Row {
  id: Int,
  when: Moment,
  give_or_take: Int = 0,
  what: Text,
  length: Text,
  gap: Text = "",
  who: Text,
  note: Text,
  status: Status = :stands,
}

Row is fields.Fields

pub view Logbook(geyser: Geyser, study: Study) {
  var query = Query { page_size: 10 }
  var correcting: Original? = none
  live columns = [
    data_table.column("when", "When"),
    data_table.column("what", "Entry", filter: true, cell_class: "card-top"),
    data_table.column("length", "Lasted", sortable: false),
    data_table.column("gap", "Gap before it", sortable: false, cell_class: "wrap"),
    data_table.column("who", "Who"),
    data_table.column("note", "Note", sortable: false, cell_class: "wrap"),
    data_table.actions_column("Change", 88),
  ]
  live rows = rows_for(geyser.notebook, study)
  live table = data_table.table(
    @rows,
    row => "{row.id}",
    @columns,
    @query,
    default_sort: "-when",
    on.query: @query = value,
  )

  fn correct(id: Int) {
    if geyser.notebook.entries().get(id) is some(entry) { @correcting = Original { id, entry } }
  }

  <header class="intro">
    <div>
      <h2>"Every entry"</h2>
      <p>
        "Correcting an entry changes what’s learned from now on. Windows that were already posted stay as they were."
      </p>
    </div>
  </header>
  <data_table.DataTable table={@table} label="Entries" empty="Nothing has been noted yet.">
    view cell(row, field) {
      match field {
        "when" => if row.status == :crossed_out {
          <del>{when_text(row)}</del>
        } else {
          "{when_text(row)}"
        }
        "actions" => <Buttons geyser={geyser} row={row} on.correct={correct(row.id)}/>
        else => "{@table.cell_text(row, field)}"
      }
    }
  </data_table.DataTable>
  if @correcting is some(original) {
    match original.entry.fact {
      :eruption(_) => <EruptionForm
        geyser_id={geyser.id}
        original={original}
        on.close={@correcting = none}
      />
      :watch(_) => <WatchForm
        geyser_id={geyser.id}
        original={original}
        on.close={@correcting = none}
      />
    }
  }
}

view Buttons(geyser: Geyser, row: Row, on.correct) {
  fn cross_out() {
    entry = geyser.notebook.entries().get(row.id) else return
    saved.revise(geyser.id, row.id, entry, none) catch refusal {
      return notices.show_refusal(refusal)
    }

    notices.offer_undo("Entry crossed out.", geyser.id, row.id, entry)
  }

  fn restore() {
    entry = geyser.notebook.crossed_out().get(row.id) else return
    saved.revise(geyser.id, row.id, none, entry) catch refusal { notices.show_refusal(refusal) }
  }

  <div class="buttons">
    if row.status == :crossed_out {
      <button class="ghost icon small" aria-label="Restore" data-tip="Restore" on.click={restore()}>
        <Icon name={icons.undo_2}/>
      </button>
    } else if row.status == :stands {
      <button
        class="ghost icon small"
        aria-label="Correct"
        data-tip="Correct"
        on.click={on.correct()}
      >
        <Icon name={icons.pencil}/>
      </button>
      <button
        class="ghost icon small"
        aria-label="Cross out"
        data-tip="Cross out"
        on.click={cross_out()}
      >
        <Icon name={icons.x}/>
      </button>
    }
  </div>
}

fn when_text(row: Row) -> Text {
  with_leeway(clock.date_and_time_text(clock.minute_of(row.when)), row.give_or_take)
}

fn rows_for(notebook: Notebook, study: Study) -> List<Row> {
  gap_ending_at = Map.of(study.gaps, read => (read.gap.after.start, gap_text(read)))
  var rows = List<Row>()
  for id, entry in notebook.entries() {
    gap = if entry.eruption() is some(eruption) { gap_ending_at.get(eruption.start) } else { none }
    rows.push(Row { ..row_for(id, entry, study), gap: gap else "" })
  }

  for id, entry in notebook.other_accounts() {
    rows.push(Row { ..row_for(id, entry, study), what: "Other account", status: :other_account })
  }

  for id, entry in notebook.crossed_out() {
    rows.push(Row { ..row_for(id, entry, study), what: "Crossed out", status: :crossed_out })
  }

  rows
}

fn row_for(id: Int, entry: Entry, study: Study) -> Row {
  (who, note) = (entry.observer, entry.note)
  match entry.fact {
    :eruption(eruption) => Row {
      id,
      when: clock.moment_of(eruption.start),
      give_or_take: eruption.give_or_take,
      what: kind_text(eruption, study),
      length: eruption.length.map(seconds => length_text(seconds)) else "Not timed",
      who,
      note,
    }
    :watch(watch) => {
      until = if watch.is_live { " so far" } else { ", to {clock.time_text(watch.to)}" }
      length = "{minutes_text(watch.to - watch.from)}{until}"
      Row { id, when: clock.moment_of(watch.from), what: "Watch", length, who, note }
    }
  }
}

fn kind_text(eruption: Eruption, study: Study) -> Text {
  match study.pattern.kind_of(eruption) {
    :short => "Short eruption"
    :long => "Long eruption"
    :unsorted => "Eruption"
  }
}

fn gap_text(read: ReadGap) -> Text {
  unwatched = "{minutes_text(read.unwatched_minutes)} unwatched"
  reading = match read.reading {
    :certain => "a certain wait"
    :rough => "too rough to learn from"
    :probably_single => "probably one wait, with {unwatched}"
    :hides(missed) => "probably hiding {missed.size.with_noun("eruption", "eruptions")}"
    :unexplained => "too long for one wait, but none fits the {unwatched}"
    :unknown => "with {unwatched}"
  }

  "{minutes_text(read.gap.minutes())}, {reading}"
}
