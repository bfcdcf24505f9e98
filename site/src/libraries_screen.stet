// The consortium's libraries.
import ../../src/libraries
import ./shell { Shell }

view LibrariesScreen() at "/libraries" in Shell {
  live listed = await Server.libraries.names()

  <title>"Libraries"</title>
  <h1>"Libraries"</h1>
  <ul class="list">
    for library in @listed { <li class="library-name">{library.name}</li> }
  </ul>
  <NewLibraryForm/>
}

view NewLibraryForm() {
  <form
    class="row"
    on.submit={
      _ = await Server.libraries.add(form)
      form.reset()
    }
  >
    <div><input name="name" aria-label="New library" placeholder="Library's name" required/></div>
    <button class="primary">"Add library"</button>
  </form>
}
