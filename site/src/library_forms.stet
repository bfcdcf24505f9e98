// What the coordinator can do about a library.
import calls
import editing { Draft }
import icons { Icon }
import widgets/dialog
import widgets/menus
import widgets/toasts
import ../../src/access { NamedLibrary }
import ../../src/departures { Mark }
import ../../src/libraries { LibraryRow }
import ./layout { DialogButtons, Field, FormDialog }

pub view NewLibraryForm() {
  <form
    class="row"
    on.submit={
      _ = await Server.libraries.add(form)
      form.reset()
    }
  >
    <div><input name="name" aria-label="New library" placeholder="Library's name" required/></div>
    <button class="primary">"Add library"</button>
  </form>
}

pub view RemindButton(library: LibraryRow) {
  <button
    class="small ghost"
    aria-label="Remind {library.name}"
    on.click={
      await Server.libraries.remind(library.id)
      toasts.show("{library.name} will get an email shortly.", kind: :success)
    }
  >
    <Icon name={icons.mail}/>"Remind"
  </button>
}

pub view LibraryMenu(library: LibraryRow) {
  live decision = calls.deciding_on(NamedLibrary { id: library.id, name: library.name })
  var is_renaming = false

  fn mark_as_left() {
    warning = await Server.departures.warning(library.id)
    cost: Text = match warning.falling_short {
      0 => "No covered title"
      count => count.with_noun("covered title", "covered titles")
    }

    is_sure = await dialog.confirm(
      "Mark {warning.library} as having left?",
      detail: "{cost} would fall short. Its promises stop counting, and it can no longer answer, discard or report. You can undo this.",
      accept: "Mark it",
      is_destructive: true,
    )

    // allow(unchecked-edit): This is the warning that the question gave.
    if is_sure { await Server.departures.mark(calls.Seen.of(warning)) }
  }

  <menus.Menu class="ghost icon" aria-label="Change {library.name}">
    view label() { <Icon name={icons.ellipsis}/> }
    <menus.MenuItem on.click={@is_renaming = true}>"Rename"</menus.MenuItem>
    if library.left is some(mark) {
      <UndoItem mark={mark}/>
    } else {
      <menus.MenuItem on.click={await mark_as_left()}>"Mark as having left"</menus.MenuItem>
    }
    <menus.MenuItem on.click={await Server.libraries.remove(@decision.seen)}>
      "Remove"
    </menus.MenuItem>
  </menus.Menu>
  if @is_renaming {
    <RenameDialog library={library} on.close={@is_renaming = false}/>
  }
}

view UndoItem(mark: Mark) {
  live decision = calls.deciding_on(mark)

  <menus.MenuItem on.click={await Server.departures.undo(@decision.seen)}>
    "Undo its leaving"
  </menus.MenuItem>
}

view RenameDialog(library: LibraryRow, on.close) {
  var draft = Draft.of(library.name)

  <FormDialog heading="Rename this library" on.close={on.close()}>
    <form
      edits={edit @draft}
      key={library.id}
      on.submit={
        await Server.libraries.rename(library.id, form)
        on.close()
      }
    >
      <Field label="Its name" value={edit @draft} required/>
      <DialogButtons accept="Save" on.cancel={on.close()}/>
    </form>
  </FormDialog>
}
