import test_tabs { BrowserTab, css }
import server/scenarios { wait }
import ./main { play }
import ./scenes {
  Librarian, Shelves, catalog_export, cells_under, doubtful_sheet, drop_file, figures, five_titles,
  mark_left, open_2028, refused_sheet, swap, tied_up,
}

with scenarios, test_tabs

const box = "Answer “Don't hold” for the unanswered titles that aren't in this sheet"

fn loading(library: Librarian, sheet: Str) -> BrowserTab {
  tab = library.client.open_tab("/questionnaire")
  tab.click("Load a spreadsheet")
  drop_file(tab, "holdings.csv", sheet)
  tab
}

test "a librarian picks an answer for a catalog's export, previews it and saves it" {
  play(() => {
    alder = five_titles().alder
    tab = loading(alder, catalog_export)
    expect not ["Keep", "Wish to discard", "Don't hold", box].any(it => tab.is_checked(it))
    expect figures(tab).is_empty() and tab.count(css("button.primary")) == 0

    tab.click("Keep")
    expect figures(tab) == ["2 titles", "0 titles", "0 titles"]
    tab.click(box)
    expect tab.is_visible("Preview of your answers for 2027")
    expect tab.texts(css(".stats dd"))
      == ["2 titles", "13.00 m", "0 titles", "0.00 m", "3 titles", "7.00 m"]
    expect cells_under(tab, "Matched by ISSN under another name")
      == ["2", "Nature (London)", "1476-4687; 0028-0836", "Nature"]
    expect cells_under(tab, "Ignored lines") == ["5", "Science", "0036-8075"]
    expect alder.positions().all(it => it is :silent)

    tab.click("Save 5 answers")
    expect tab.is_visible("Answered for 5 titles.")
      and figures(tab) == ["5 of 5", "13.00 m", "0.00 m"]

    tab.click("Load a spreadsheet")
    drop_file(tab, "again.csv", catalog_export)
    expect not tab.is_checked("Keep") and not tab.is_checked(box)
    tab.click("Keep")
    expect tab.is_visible("There's nothing to save.") and tab.count(css("button.primary")) == 0
  })
}

test "the preview gives each reason, and the answers that it would replace" {
  play(() => {
    tab = loading(tied_up().alder, refused_sheet)
    tab.click(box)
    expect cells_under(tab, "Answers to be replaced") == ["Isis", "Keep", "Wish to discard"]
    expect cells_under(tab, "Lines set aside") == [
      "2",
      "Mind",
      "",
      "Your set is bound: a discard relies on your promise",
      "3",
      "Nature",
      "",
      "Your set is reported missing",
      "4",
      "Gazette",
      "",
      "Your set is already discarded",
    ]

    drop_file(tab, "doubtful.csv", doubtful_sheet)
    expect not tab.is_checked(box) and tab.is_visible("There's nothing to save.")
    expect cells_under(tab, "Lines set aside").chunks(4).map(row => "{row[0]}: {row[3]}") == [
      "2: The listed title of this name has another ISSN",
      "3: Its ISSNs belong to two titles",
      "4: Another line gives this title a different answer",
      "5: Another line gives this title a different answer",
      "6: Its answer isn't Keep, Wish to discard or Don't hold",
    ]
  })
}

test "a save that's out of date shows a new preview, which can then be saved" {
  play(() => {
    Shelves { office, alder, birch, mind, nature, isis, .. } = five_titles()
    for id in [mind, nature] { alder.answer(id, :keep) }
    tab = loading(alder, swap.sheet)
    tab.click(box)
    birch.discard(mind)
    open_2028(office)
    wait(3s)
    expect tab.is_visible("Preview of your answers for 2027")

    tab.click("Save 4 answers")
    expect tab.has_text(css(".alert"), "Nothing was saved") and alder.row(isis).position is :silent
    expect tab.is_visible("Preview of your answers for 2028")
    expect cells_under(tab, "Lines set aside")[..2] == ["2", "Mind"]
    expect cells_under(tab, "Titles passed over") == ["Nature", "0028-0836"]

    tab.set_network(:lost_reply(1))
    tab.click("Save 3 answers")
    wait(1m)
    expect tab.address().ends_with("/questionnaire")
    expect alder.positions() == [:held_over, :silent, :not_held, :promised, :not_held]
  })
}

test "a file that can't be used is refused, and takes the last preview away" {
  set_time_limit(2m)
  play(() => {
    tab = loading(five_titles().alder, swap.sheet)
    (sheet, reason): (List<u8>, Str) = each(
      (concat(["Name,Answer\nMind,Keep"]), "needs a Title or an ISSN column"),
      (concat(["Title\n", [0xc9], "tudes"]), "Save it as CSV in UTF-8"),
      (List.filled(4_000_001, u8('x')), "over 4 MB"),
    )
    drop_file(tab, "wrong.csv", sheet)
    expect tab.has_text(css(".alert"), reason) and tab.count(css("button.primary")) == 0
  })
}

test "a library that has left isn't offered a load" {
  play(() => {
    Shelves { office, alder, .. } = five_titles()
    mark_left(office, alder)
    expect not alder.client.open_tab("/questionnaire").is_visible("Load a spreadsheet")
  })
}
