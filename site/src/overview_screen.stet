// The first screen.
import ../../src/libraries
import ./shell { Shell }

view OverviewScreen() at "/" in Shell {
  live listed = await Server.libraries.names()

  <h1>"A consortium of {@listed.size.with_noun("library", "libraries")}"</h1>
}
