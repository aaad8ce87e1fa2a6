import json
import test_tabs { BrowserTab, css, open_tab, role }
import ./pages { enter, fill_in, sum, verdict }
import ./rules/helpers { anthology_of, story }

with test_tabs

fn with_one_story() -> BrowserTab {
  tab = open_tab("/")
  tab.click("Start your own")
  expect tab.is_visible("No stories yet")
  tab.click("Add a story")
  fill_in(tab, "Bondi", "Zoe Paz", "1000")
  tab.click("Save")
  tab
}

fn open_file(tab: BrowserTab, bytes: [u8]) {
  tab.add_file("copy.json", "application/json", bytes)
  tab.type(css("input[type=file]"), "copy.json")
}

test "an anthology is started from nothing, and goes to the printer" {
  tab = with_one_story()
  expect sum(tab) == "4 of stories + 4 front matter + 8 blank = 16 pages, 1 × 16"
  expect not tab.is_visible("Start your own")
  tab.click("File")
  tab.click("Download the printer’s plan")
  expect tab.downloads()[0].body.contains("7-10      Bondi, by Zoe Paz\n11-16     (blank)")
}

test "the editor's own work is only replaced if she agrees" {
  tab = with_one_story()
  for (answer, members) in [("Cancel", "1 member "), ("Replace", "10 members")] {
    tab.click("File")
    tab.click("Open the sample")
    tab.click(answer)
    expect verdict(tab)[1].starts_with(members)
  }

  tab.click("Undo")
  expect verdict(tab)[1] == "1 member · 1 of 1 story · 0 votes"
}

test "a title that was entered before any story is only replaced if she agrees" {
  tab = open_tab("/")
  tab.click("Start your own")
  enter(tab, "Book title", "Sobremesa")
  tab.click("File")
  tab.click("Open the sample")
  expect tab.is_visible("Replace") and tab.value("Book title") == "Sobremesa"
}

test "a tab that still shows the sample asks before it replaces another tab's work" {
  tab = open_tab("/")
  tab.store(:local, "anthology", json.encode(anthology_of([story(1, "Ana", 2)])), is_heard: false)
  tab.click("Start your own")
  expect tab.is_visible("Replace")
}

test "a saved copy gives the same book in another browser" {
  (home, away) = (open_tab("/"), open_tab("/", browser: "away"))
  enter(home, "Signatures", "5")
  home.click("File")
  home.click("Save a copy")
  open_file(away, home.downloads()[0].body)
  expect away.texts(css(".contents li")) == home.texts(css(".contents li"))
  expect away.count(css(".contents li")) == 11
}

test "a file that isn't a saved copy changes nothing" {
  tab = open_tab("/")
  open_file(tab, each(`{"name": "a package"}`, "Querida Inés:").bytes)
  expect tab.is_visible("That file isn’t a copy that was saved from this page.")
  expect tab.is_disabled("Undo")
}

test "a member whose name is spelled two ways in a file, or in the browser, gets one place" {
  var made = anthology_of(["Ana Ruiz", "Beto", "Cora"].map(name => story(0, name, 4)))
  made.format.signatures = 1
  saved = json.encode(made).replace("Beto", "ana ruiz").replace("Cora", "")
  tab = open_tab("/")
  if each(true, false) { open_file(tab, saved) } else { tab.store(:local, "anthology", saved) }

  // The budget has room for two of the three stories.
  expect verdict(tab) == ["Every member has a place", "2 members · 2 of 3 stories · 0 votes"]
  tab.click(role(:tab, "Submissions"))
  expect tab.texts(css(".members li")) == ["Ana Ruiz 1 of 2", "Anónimo 3 1 of 1"]
}
