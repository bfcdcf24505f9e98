// What someone sees before they belong to the consortium.
import ../../src/titles { Stance }
import ./shelf { Shelf }
import ./sign_in { SignInForm }

const illustration: List<Stance> = [
  Stance { library_id: "1", library: "The university", position: :promised },
  Stance { library_id: "2", library: "The college", position: :wishes_to_discard },
  Stance { library_id: "3", library: "Your library", position: :silent },
]

pub view Welcome() {
  <main class="welcome">
    <div class="stack">
      <h1>"Who keeps the last copy?"</h1>
      <p class="lead">
        "Once a year, each library says which journals it will keep. Then everyone can clear their shelves, and nobody has to assume that someone else still has a set."
      </p>
      <Shelf stances={illustration}/>
    </div>
    <SignInForm/>
  </main>
}

pub view Waiting() {
  <main class="flow narrow">
    <h1>"You're almost in"</h1>
    <p>"Your account is ready. Ask the consortium's coordinator to place you at your library."</p>
    <div class="row">
      <button class="primary" on.click={Nav.reload()}>"Check again"</button>
      <button on.click={Server.sign_out("/")}>"Sign out"</button>
    </div>
  </main>
}
