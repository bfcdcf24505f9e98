// A discard and the removal of a title can't be undone, so each has to rest on what was shown.
import test_tabs
import server/scenarios { TestClient, wait }
import ./history
import ./main { play }
import ./scenes {
  Librarian, add_library, add_title, edit_title, open_2028, open_office, rename, three_libraries,
}
import ./titles

with scenarios

// None of these leaves the title short.
type News = note | promise | withdrawal | other_keeper | lower_minimum | other_name | new_year

data Scene { office: TestClient, keeper: Librarian, silent: Librarian, leaver: Librarian, id: Text }

// Three libraries have promised a title that needs two copies, and a fourth wishes to discard it.
fn set_scene() -> Scene {
  office = open_office()
  ((alder, birch, cedar), id) = (three_libraries(office), add_title(office, "Mind", 2))
  for library in [copy alder, birch, cedar] { library.answer(id, :keep) }
  (silent, leaver) = (add_library(office, "Dogwood"), add_library(office, "Elm"))
  leaver.answer(id, :wish_to_discard)
  Scene { office, keeper: alder, silent, leaver, id }
}

fn Scene.bring(self, news: News) {
  match news {
    :note => @keeper.client.send(Server.history.add_note(@id, "Ours has gaps."))
    :promise => @silent.answer(@id, :keep)
    :withdrawal => @keeper.answer(@id, :not_held)
    :other_keeper => {
      @silent.answer(@id, :keep)
      @keeper.answer(@id, :not_held)
    }
    :lower_minimum => edit_title(@office, @id, it => { it.minimum = 1 })
    :other_name => rename(@office, @id, "Isis")
    :new_year => {
      open_2028(@office)
      for library in [copy @keeper, copy @silent] { library.answer(@id, :keep) }
    }
  }
}

test "no discard is saved if its row changes after the librarian has agreed" with test_tabs {
  set_time_limit(3m)
  play(() => {
    scene = set_scene()
    tab = scene.leaver.client.open_tab("/discards")
    tab.click("Confirm discard of Mind")
    tab.set_network(:late_request(5s))
    tab.click("Discard our set")
    news = each(News.all.map(it => some(it)) + [none])
    if news is some(it) { scene.bring(it) }
    wait(15s)
    expect (scene.leaver.row(scene.id).position is :discarded) == (news is none)
  })
}

test "no title is removed if its screen changes after the coordinator has agreed" with test_tabs {
  set_time_limit(3m)
  play(() => {
    scene = set_scene()
    tab = scene.office.open_tab("/titles/{scene.id}")
    tab.click("Remove")
    tab.set_network(:late_request(5s))
    tab.click("Remove it")
    news = each(News.all.map(it => some(it)) + [none])
    if news is some(it) { scene.bring(it) }
    wait(15s)
    expect scene.office.send(Server.titles.list()).is_empty() == (news is none)
  })
}
