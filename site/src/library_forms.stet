// What the coordinator can do about a library.
import calls
import editing { Draft }
import icons { Icon }
import widgets/menus
import widgets/toasts
import ../../src/access { NamedLibrary }
import ../../src/libraries { LibraryRow }
import ./layout { DialogButtons, Field, FormDialog }

pub view NewLibraryForm() {
  <form
    class="row"
    on.submit={
      _ = await Server.libraries.add(form)
      form.reset()
    }
  >
    <div><input name="name" aria-label="New library" placeholder="Library's name" required/></div>
    <button class="primary">"Add library"</button>
  </form>
}

pub view RemindButton(library: LibraryRow) {
  <button
    class="small ghost"
    aria-label="Remind {library.name}"
    on.click={
      await Server.libraries.remind(library.id)
      toasts.show("{library.name} will get an email shortly.", kind: :success)
    }
  >
    <Icon name={icons.mail}/>"Remind"
  </button>
}

pub view LibraryMenu(library: LibraryRow) {
  live decision = calls.deciding_on(NamedLibrary { id: library.id, name: library.name })
  var is_renaming = false

  <menus.Menu class="ghost icon" aria-label="Change {library.name}">
    view label() { <Icon name={icons.ellipsis}/> }
    <menus.MenuItem on.click={@is_renaming = true}>"Rename"</menus.MenuItem>
    <menus.MenuItem on.click={await Server.libraries.remove(@decision.seen)}>
      "Remove"
    </menus.MenuItem>
  </menus.Menu>
  if @is_renaming {
    <RenameDialog library={library} on.close={@is_renaming = false}/>
  }
}

view RenameDialog(library: LibraryRow, on.close) {
  var draft = Draft.of(library.name)

  <FormDialog heading="Rename this library" on.close={on.close()}>
    <form
      edits={edit @draft}
      key={library.id}
      on.submit={
        await Server.libraries.rename(library.id, form)
        on.close()
      }
    >
      <Field label="Its name" value={edit @draft} required/>
      <DialogButtons accept="Save" on.cancel={on.close()}/>
    </form>
  </FormDialog>
}
