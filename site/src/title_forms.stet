// The coordinator's forms for listing, editing and removing a title.
import calls
import editing { Draft }
import router
import widgets/dialog
import widgets/toasts
import ../../src/catalog { Details, Listing }
import ./layout { DialogButtons, Field, FormDialog }

pub view NewTitleDialog(on.close) {
  var draft = Draft<Details>.blank()

  <FormDialog heading="Add a title" on.close={on.close()}>
    <form
      edits={edit @draft}
      key="new"
      on.submit={
        _ = await Server.catalog.add(form)
        toasts.show("The title is on every library's questionnaire.", kind: :success)
        on.close()
      }
    >
      <DetailFields draft={edit @draft}/>
      <DialogButtons accept="Add" on.cancel={on.close()}/>
    </form>
  </FormDialog>
}

pub view TitleButtons(listing: Listing, has_discard: Bool) {
  live decision = calls.deciding_on(listing)
  var is_editing = false

  fn remove() {
    is_sure = await dialog.confirm(
      "Remove {listing.details.title}?",
      detail: "Every library's answers and promises for it are removed too.",
      accept: "Remove it",
      is_destructive: true,
    )
    if not is_sure { return }

    await Server.catalog.remove(@decision.seen)
    router.push("/titles")
  }

  if not has_discard {
    <button class="ghost" on.click={await remove()}>"Remove"</button>
  }
  <button on.click={@is_editing = true}>"Edit"</button>
  if @is_editing {
    <EditDialog listing={listing} on.close={@is_editing = false}/>
  }
}

view EditDialog(listing: Listing, on.close) {
  var draft = Draft.of(listing.details)

  <FormDialog heading="Edit this title" on.close={on.close()}>
    <form
      edits={edit @draft}
      key={listing.id}
      on.submit={
        await Server.catalog.update(listing.id, form)
        on.close()
      }
    >
      <p class="alert warning">
        "Changing the name or the ISSN, beyond case or spacing, sets aside this year's answers. Those libraries are emailed and have to answer again. Promises that a discard relies on stay binding."
      </p>
      <DetailFields draft={edit @draft}/>
      <DialogButtons accept="Save" on.cancel={on.close()}/>
    </form>
  </FormDialog>
}

view DetailFields(edit draft: Draft<Details>) {
  <Field label="Journal title" value={edit @draft.title} required/>
  <Field label="ISSN, if it has one" value={edit @draft.issn} placeholder="0000-0000"/>
  <Field
    label="Shelf length of a full set, in meters"
    inputmode="decimal"
    value={edit @draft.length}
    required
  />
  <Field label="Copies to preserve" inputmode="numeric" value={edit @draft.minimum} required/>
}
