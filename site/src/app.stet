// A log of geyser eruptions that learns the wait after each kind, and posts a window for the next.
import widgets/dialog
import widgets/tabs
import widgets/toasts
import widgets/tooltips
import ./backup { Backup, StorageTrouble }
import ./board { Board }
import ./days { Days }
import ./desk { Desk }
import ./geysers { ExampleNotice, Masthead, NoGeysers }
import ./logbook { Logbook }
import ./rules/park { Geyser, Park }
import ./rules/study { Study }
import ./saved
import ./scorecard { Scorecard }
import ./sign { Sign }
import ./taps { TapGuard }
import ./waits { Waits }

// A notebook can't be brought back, so none is removed without a yes.
claim before saved.remove_geysers(_) { dialog.confirm returned true }

// No file is made unless the park has agreed to a backup.
claim before Files.download(_) { Park.backup returned _ }

table Section | label: Str {
  days        | "Days"
  waits       | "Waits"
  score       | "Score"
  logbook     | "Logbook"
}

// The geyser and the section that are open are kept in the address, so that they outlast a reload.
view Page(geyser: Int = 0, edit section: Section = :days, as_sign: Bool = false) at "/" {
  live chosen = saved.park.find(geyser) else saved.park.geysers.first()

  <title>"Geyser Watcher’s Notebook"</title>
  if as_sign {
    <Sign back_to={geyser}/>
    return
  }
  <TapGuard class="page">
    <Masthead chosen={@chosen}/>
    <main>
      <StorageTrouble/>
      if @chosen is some(open) {
        if open.is_example { <ExampleNotice/> }
        <GeyserPage key={open.id} geyser={open} section={edit @section}/>
      } else {
        <NoGeysers/>
      }
    </main>
    <Backup/>
    <dialog.ConfirmDialog/>
    <toasts.ToastList/>
    <tooltips.Tooltips delay={80ms}/>
  </TapGuard>
}

view GeyserPage(geyser: Geyser, edit section: Section) {
  live study = Study.of(geyser.notebook)

  <div class="lookout">
    <Board geyser={geyser}/>
    <Desk geyser={geyser}/>
  </div>
  <section class="panel sections">
    <tabs.Tabs
      id="sections"
      aria-label="Sections"
      items={Section.all}
      selected={@section}
      on.select={@section = value}
    >
      view label(each) { {each.label} }
    </tabs.Tabs>
    <tabs.Panel id="sections">
      match @section {
        :days => <Days study={@study}/>
        :waits => <Waits study={@study}/>
        :score => <Scorecard scores={@study.scores}/>
        :logbook => <Logbook geyser={geyser} study={@study}/>
      }
    </tabs.Panel>
  </section>
}
