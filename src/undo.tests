import server/scenarios { TestClient, wait }
import ./loads { Load, saving }
import ./main { play }
import ./people { invited }
import ./scenes { Librarian, add_library, add_title, mark_left, open_2028, open_office, undo_mark }

with scenarios

pub data Pair {
  office: TestClient,
  alder: Librarian,
  birch: Librarian,
  mind: Text,
  nature: Text,
  isis: Text,
  gazette: Text,
}

// Each title needs one copy.
pub fn four_titles() -> Pair {
  office = open_office()
  (alder, birch) = (add_library(office, "Alder"), add_library(office, "Birch"))
  mind = add_title(office, "Mind", 1, length: 2)
  nature = add_title(office, "Nature", 1, length: 10)
  isis = add_title(office, "Isis", 1, length: 3)
  gazette = add_title(office, "Gazette", 1, length: 4)
  Pair { office, alder, birch, mind, nature, isis, gazette }
}

// Ash works at the same library.
pub fn colleague_of(library: Librarian) -> Librarian {
  (client, user_id) = invited("ash", library_id: library.library_id)
  Librarian { ..library, client, user_id }
}

pub fn load(library: Librarian, lines: Str) {
  library.client.send(saving(library, Load { sheet: "Title,Answer\n{lines}" }))
}

pub fn offered(library: Librarian) -> Offer? { library.client.send(Server.undo.offer()) }

test "the offer has who saved the library's last load, when, and how many titles it answered" {
  play(() => {
    Pair { alder, birch, isis, .. } = four_titles()
    ash = colleague_of(alder)
    alder.answer(isis, :keep)
    expect offered(alder) is none

    load(alder, "Mind,Keep\nNature,Keep\nIsis,Keep\nGazette,")
    first = offered(ash) else panic("there's a load")
    expect (first.person, first.titles) == ("alder", 2) and offered(birch) is none

    wait(1h)
    load(ash, "Gazette,Keep")
    second = offered(alder) else panic("there's a load")
    expect (second.person, second.titles) == ("ash", 1) and 1h <= second.at - first.at < 61m
  })
}

test "a save that answers nothing isn't a load" {
  play(() => {
    alder = four_titles().alder
    load(alder, "Mind,Keep")
    first = offered(alder)
    load(alder, "Mind,Keep")
    expect first is not none and offered(alder) == first
  })
}

test "nothing is offered while the library has left, or once the next year is open" {
  play(() => {
    Pair { office, alder, .. } = four_titles()
    load(alder, "Mind,Keep")
    mark_left(office, alder)
    expect offered(alder) is none
    undo_mark(office, alder)
    expect offered(alder) is not none
    open_2028(office)
    expect offered(alder) is none
  })
}
