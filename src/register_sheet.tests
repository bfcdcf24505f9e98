import test_tabs
import server/scenarios
import ./main { play }
import ./scenes { add_title, open_office, three_libraries }

with scenarios

test "a librarian downloads every library's answers" with test_tabs {
  play(() => {
    office = open_office()
    ((alder, birch, _), mind) = (three_libraries(office), add_title(office, "Mind", 1, length: 5.2))
    alder.answer(add_title(office, "=Isis", 2), :not_held)
    alder.answer(mind, :keep)
    birch.discard(mind)

    tab = alder.client.open_tab("/titles")
    tab.click("Download")
    file = copy tab.downloads()[0]
    expect file.body.starts_with("\u{feff}")
    expect csv.rows(file.text(), ',').map(row => row.join(",")) == [
      "Title,ISSN,Meters,Copies,Promised,Alder,Birch,Cedar",
      "'=Isis,,1.00,2,0,not held,silent,silent",
      "Mind,,5.20,1,1,promised,discarded,silent",
    ]
  })
}
