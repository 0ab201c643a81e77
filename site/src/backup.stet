// The notebooks live only in this browser, so they can be saved to a file and carried to another.
import browser
import icons { Icon }
import json
import locale
import uploads
import widgets/toasts
import ./pooling { PoolingQuestions }
import ./rules/park { Park }
import ./saved

fn download() {
  text = saved.park.backup() catch timing {
    stopwatch = if timing.names.size == 1 { "stopwatch" } else { "stopwatches" }
    return toasts.show(
      "Stop the {stopwatch} for {locale.list(timing.names)} first. A backup would leave out what’s being timed.",
      kind: :error,
      duration: 10s,
    )
  }

  day = locale.local_date(Clock.now()) else panic("today has a date")
  Files.download(File([text], "geyser-notebook-{day}.json"))
}

action open(file: File) {
  queue if running

  text = await Files.read_text(file) else ""
  backup = json.try_decode<Park>(text) else return toasts.show(
    "That isn’t a backup of these notebooks. Nothing was changed.",
    kind: :error,
  )

  intake = saved.open_backup(backup)
  pooling.ask_about(intake.namesakes)
  if not intake.gained.is_empty() {
    toasts.show("Brought in {locale.list(intake.gained)}.", kind: :success)
  } else if intake.namesakes.is_empty() {
    toasts.show("Everything in that backup is here already.")
  }
}

pub view Backup() {
  <footer class="row backup">
    <span class="muted">"Notes are kept in this browser, and nowhere else."</span>
    <button class="ghost small" on.click={download()}>
      <Icon name={icons.download}/>"Download a backup"
    </button>
    <uploads.FileButton
      class="ghost small"
      accept=".json"
      multiple={false}
      on.files={for file in value { open(file) }}
    >
      <Icon name={icons.folder_open}/>"Open a backup"
    </uploads.FileButton>
  </footer>
  <PoolingQuestions/>
}

pub view StorageTrouble() {
  if saved.has_save_failed {
    <p class="alert danger" role="alert">
      "This browser couldn’t save the last change, and may be full. Download a backup before you close the page."
    </p>
  } else if saved.is_unreadable {
    <p class="alert danger" role="alert">
      "The notebooks that were saved in this browser couldn’t be read. Open a backup to get them back."
    </p>
  }
}
