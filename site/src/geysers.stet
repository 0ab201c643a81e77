// Choosing a geyser, and adding, renaming and removing them.
import icons { Icon }
import router
import widgets/dialog
import widgets/menus
import ./rules/park { Geyser, NameProblem }
import ./saved

// The geyser whose name is being asked for.
type Naming = new_geyser | renaming(id: Int, name: Text)

var naming: Naming? = none

pub view Masthead(chosen: Geyser?) {
  <header class="masthead">
    <h1><Icon name={icons.notebook_pen}/>"Geyser Watcher’s Notebook"</h1>
    <nav aria-label="Geysers">
      for geyser in saved.park.geysers {
        <a href="/?geyser={geyser.id}" aria-current={if geyser.id == chosen?.id { "page" }}>
          {geyser.name}
        </a>
      }
      <button
        class="ghost icon"
        aria-label="Add a geyser"
        data-tip="Add a geyser"
        on.click={@naming = :new_geyser}
      >
        <Icon name={icons.plus}/>
      </button>
    </nav>
    <div class="tools">
      if chosen is some(geyser) {
        <a class="button ghost" aria-label="Visitor sign" href="/?geyser={geyser.id}&as_sign=true">
          <Icon name={icons.signpost}/><span class="wide-only">"Visitor sign"</span>
        </a>
      }
      <menus.Menu class="ghost icon" aria-label="More">
        view label() { <Icon name={icons.ellipsis}/> }
        if chosen is some(geyser) {
          <menus.MenuItem on.click={@naming = :renaming(geyser.id, geyser.name)}>
            "Rename this geyser"
          </menus.MenuItem>
          <menus.MenuItem on.click={ask_to_remove([geyser.id], geyser.name)}>
            "Remove this geyser"
          </menus.MenuItem>
        }
      </menus.Menu>
    </div>
    if @naming is some(subject) { <NameForm subject={subject}/> }
  </header>
}

action ask_to_remove(ids: List<Int>, what: Text) {
  skip if running

  detail = "Every entry and window goes too. This can’t be undone."
  if await dialog.confirm(
    "Remove {what}?",
    detail: detail,
    accept: "Remove",
    is_destructive: true,
  ) {
    saved.remove_geysers(ids)
  }
}

view NameForm(subject: Naming) {
  var name: Text = if subject is :renaming(_, current) { current } else { "" }
  var problem: NameProblem? = none
  live title = if subject == :new_geyser { "New geyser" } else { "Rename this geyser" }

  fn save() {
    match subject {
      :new_geyser => router.push("/?geyser={saved.add_geyser(@name)}")
      :renaming(id, _) => saved.rename_geyser(id, @name)
    }

    @naming = none
  }

  <dialog.Dialog aria-label={@title} on.close={@naming = none}>
    <form on.submit={save() catch refusal { @problem = refusal }}>
      <h2>{@title}</h2>
      <label>"Name" <input autofocus value={edit @name} on.input={@problem = none}/></label>
      if @problem is some(reason) {
        <p class="alert danger" role="alert">
          match reason {
            :blank => "Give the geyser a name."
            :taken => "Another geyser has that name."
          }
        </p>
      }
      <footer>
        <button type="button" on.click={@naming = none}>"Cancel"</button>
        <button class="primary">"Save"</button>
      </footer>
    </form>
  </dialog.Dialog>
}

pub view ExampleNotice() {
  live examples = saved.park.geysers.filter(geyser => geyser.is_example).map(geyser => geyser.id)

  <p class="example">
    <span>"This is a made-up geyser with a week of notes, so try anything you like."</span>
    <button class="link" on.click={@naming = :new_geyser}>"Start your own"</button>
    <button class="link" on.click={ask_to_remove(@examples, "the examples")}>
      "Remove the examples"
    </button>
  </p>
}

pub view NoGeysers() {
  <section class="panel welcome">
    <h2>"A fresh notebook"</h2>
    <p class="muted">
      "Add a geyser, start a watch and time its eruptions. After three waits, the notebook will post its first window."
    </p>
    <button class="primary" on.click={@naming = :new_geyser}>"Add your first geyser"</button>
  </section>
}
