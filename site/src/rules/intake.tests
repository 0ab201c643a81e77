import json
import ./entries { Entry }
import ./helpers { seen, steady_notebook, watched }

test "an example's made-up notes don't go into a real geyser of the same name" {
  var park = Park(), backup = Park()
  id = park.add("Piper", Notebook())
  _ = backup.add("Piper", steady_notebook(), is_example: true)
  expect open(edit park, backup, 2000).gained == ["Piper (2)"]
    and park.find(id)?.notebook == Notebook()
}

fn examples(names: [Str], first_seen: Minute) -> Park {
  var park = Park()
  for index, name in names {
    var notebook = Notebook()
    notebook.write(2000, 0, seen(first_seen + index))
    _ = park.add(name, notebook, is_example: true)
  }

  park
}

test "a made-up geyser gets no second copy, even under a number" {
  (our_name, their_name) = each(("Piper", "PIPER"), ("Piper (2)", "Piper"), ("Piper", "Piper (2)"))
  var park = examples([our_name], 100)
  expect open(edit park, examples([their_name], 200), 2000) == Intake {}
  expect park.geysers == examples([our_name], 100).geysers
}

test "a made-up geyser that has been renamed gets no second copy, but one that was removed is back" {
  var park = examples(["Pip"], 100), backup = examples(["Piper", "Old Kettle"], 100)
  write_in(edit park, 1, 2000, seen(500))
  write_in(edit backup, 1, 2000, seen(600))
  expect open(edit park, backup, 2000).gained == ["Old Kettle"]
}

type Which = Int where 0 <= it <= 2

// Backups are carried from the field to the office. Hours that are noted for several geysers at
// once make the same line in each.
type Event =
  | hours(at_each: (Bool, Bool, Bool))
  | seen_in_field(Which)
  | seen_in_office(Which)
  | backup

fn write_in(edit park: Park, id: Int, now: Minute, entry: Entry) {
  edit geyser = park.find(id) else panic("the geyser is there")
  geyser.notebook.write(now, geyser.notebook.next_id(), entry)
}

test "backups keep one copy of each geyser up to date, and add another only when two have parted" (
  events: List<Event>,
) {
  names: List<Text> = ["Daisy", "Lion", "Lion Cub"]
  var field = Park(), office = Park(), now = Minute(1000)
  ids = names.map(name => field.add(name, Notebook()))
  _ = open(edit office, field, now)
  var copies = copy ids, is_office_ahead = [false; 3], is_field_ahead = [false; 3], count = 3
  for event in events + [Event.backup] {
    now += 10
    match event {
      :hours((first, second, third)) => for which, is_noted in [first, second, third] {
        if not is_noted { continue }
        write_in(edit field, ids[which], now, watched(now - 5, now))
        is_field_ahead[which] = true
      }
      :seen_in_field(which) => {
        write_in(edit field, ids[which], now, seen(now))
        is_field_ahead[which] = true
      }
      :seen_in_office(which) => {
        write_in(edit office, copies[which], now, seen(now))
        is_office_ahead[which] = true
      }
      :backup => {
        for namesake in open(edit office, field, now).namesakes {
          _ = add_beside(edit office, namesake.theirs)
        }

        for which in 0..3 {
          if not is_field_ahead[which] { continue }
          if is_office_ahead[which] {
            count += 1
            copies[which] = count
          }

          (is_office_ahead[which], is_field_ahead[which]) = (false, false)
          expect office.find(copies[which])?.notebook == field.find(ids[which])?.notebook
        }

        expect office.geysers.size == count
      }
    }
  }
}

test "a geyser that has been renamed is still known by its eruptions" {
  var park = Park(), backup = Park(), longer = steady_notebook()
  longer.write(1700, longer.next_id(), seen(1690))
  id = park.add("Lion", steady_notebook())
  _ = backup.add("Beehive", longer)
  expect open(edit park, backup, 2000).gained == ["Lion"] and park.find(id)?.notebook == longer
}

fn park_with(name: Str, entry: Entry, is_example: Bool = false) -> Park {
  var park = Park()
  write_in(edit park, park.add(name, Notebook(), is_example: is_example), 100, entry)
  park
}

test "only a real geyser of the same name, ignoring capitals, is offered for pooling" {
  (name, is_example, gained, asked) = each(
    ("BEEHIVE", false, "", 1),
    ("Beehive", true, "Beehive (2)", 0),
    ("Daisy", false, "Beehive", 0),
  )
  var park = park_with(name, seen(50), is_example: is_example)
  intake = open(edit park, park_with("Beehive", seen(60)), 2000)
  expect intake.gained.join(", ") == gained and intake.namesakes.size == asked
  expect park.geysers[0] == park_with(name, seen(50), is_example: is_example).geysers[0]
}

fn corrected(now: Minute, entry: Entry) -> Park {
  var park = park_with("Beehive", seen(50))
  edit geyser = park.find(1) else panic("the geyser is there")
  geyser.notebook.write(now, 0, entry)
  park
}

test "a change that's no news is still taken, so that an older one can't undo it" {
  var ada = corrected(110, seen(40))
  for backup in [corrected(130, seen(40)), corrected(120, seen(45))] {
    expect open(edit ada, backup, 140) == Intake {}
  }

  expect ada.geysers[0].notebook.entries().values() == [seen(40)]
}

const saved_before_pooling: Str = embed "../golden/stopped_late.json"

test "two copies of a notebook that was saved before there was pooling can be pooled" {
  var ours = json.decode<Park>(saved_before_pooling)
  var theirs = copy ours
  (before, now) = (copy ours.geysers[0].notebook, Minute(30_070_000))
  write_in(edit ours, 1, now, seen(now - 100))
  write_in(edit theirs, 1, now, seen(now - 50))
  namesakes = open(edit ours, theirs, now).namesakes
  pool_notes(edit ours, namesakes[0], now)
  after = ours.geysers[0].notebook
  expect after.lines.size == before.lines.size + 2
  expect after.entries().values() == before.entries().values() + [seen(now - 100), seen(now - 50)]
}

// The program wrote these before its rules were tidied. Ada's has a live watch, and every kind of
// line that pooling writes.
const adas_backup: Str = embed "../golden/adas_backup.json"
const bos_backup: Str = embed "../golden/bos_backup.json"
const adas_after_pooling: Str = embed "../golden/adas_after_pooling.json"

test "notebooks that were pooled before are saved in the same form, and pool to the same lines" {
  var ada = json.decode<Park>(adas_backup)
  expect ada.backup() == adas_backup.replace("\n", "")
  namesakes = open(edit ada, json.decode<Park>(bos_backup), 170).namesakes
  pool_notes(edit ada, namesakes[0], 170)
  expect ada.backup() == adas_after_pooling.replace("\n", "")
}
