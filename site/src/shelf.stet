// One title's sets, drawn side by side on a shelf.
import ../../src/titles { Stance }
import ./words { position_label }

pub view Shelf(stances: [Stance]) {
  <ul class="shelf" aria-label="Each library's set">
    for stance in stances {
      <li class="set-{stance.position.name}">
        <span class="volumes" aria-hidden="true">
          for volume in 0..5 key volume { <i></i> }
        </span>
        <b>{stance.library}</b>
        <small>{position_label(stance.position)}</small>
        if stance.discarded_as is some(former) { <small>"as {former.text()}"</small> }
      </li>
    }
  </ul>
}
