import json
import test_tabs { BrowserTab, css, open_tab, role }
import ./pages {
  enter, enter_count, fill_in, open_file, open_settled, open_with_saved, paged_order,
  save_elsewhere, store_elsewhere, stored, sum, verdict,
}
import ./rules/helpers { anthology_of, counted, story }
import ./rules/proposal { book_of, settle }
import ./rules/story as kinds { Story }

with test_tabs

fn with_one_story() -> BrowserTab {
  tab = open_tab("/")
  tab.click("Start your own")
  expect tab.is_visible("No stories yet")
  tab.click("Add a story")
  fill_in(tab, "Bondi", "Zoe Paz", "1000")
  tab.click("Save")
  tab
}

test "an anthology is started from nothing, and goes to the printer" {
  tab = with_one_story()
  expect sum(tab) == "4 of stories + 4 front matter + 8 blank = 16 pages, 1 × 16"
  expect not tab.is_visible("Start your own")
  tab.click("File")
  tab.click("Download the printer’s plan")
  expect tab.downloads()[0].body.contains("7-10      Bondi, by Zoe Paz\n11-16     (blank)")
}

test "the editor's own work is only replaced if she agrees" {
  tab = with_one_story()
  for (answer, members) in [("Cancel", "1 member "), ("Replace", "10 members")] {
    tab.click("File")
    tab.click("Open the sample")
    tab.click(answer)
    expect verdict(tab)[1].starts_with(members)
  }

  tab.click("Undo")
  expect verdict(tab)[1] == "1 member · 1 of 1 story · 0 votes"
}

test "a new anthology keeps the format and no other setting, and is one Undo" {
  set_time_limit(120s)
  aim = "Once everyone is in, aim for"
  tab = open_tab("/")
  enter(tab, "Signatures", "5")
  tab.type("Type size", "20")
  tab.type(aim, "The most stories")
  enter(tab, "Fewest votes", "3")
  expect verdict(tab)[1] == "10 members · 13 of 20 stories · 98 votes"
  tab.click("File")
  tab.click("Start a new anthology")
  tab.click("Replace")
  expect tab.value("Signatures") == "5" and tab.texts(css("#type-size")) == ["10 pt"]
  expect ["Book title", aim, "Fewest votes"].map(it => tab.value(it)) == ["", "votes", "0"]
  tab.click("Undo")
  expect tab.value(aim) == "stories" and tab.value("Fewest votes") == "3"
  expect verdict(tab)[1] == "10 members · 13 of 20 stories · 98 votes"
}

type Entered =
  | nothing
  | title
  | workshop
  | budget
  | aim
  | fewest_votes
  | order
  | votes
  | pin
  | deletion
  | story
  | count
  | settling

type Replacement = a_new_one | the_sample | a_copy

fn make(entered: Entered, edit made: Anthology) {
  match entered {
    :nothing => {}
    :title => made.title = "Sobremesa"
    :workshop => made.workshop = "Taller del Sur"
    :budget => made.format.signatures = 5
    :aim => made.aim = :stories
    :fewest_votes => made.fewest_votes = 3
    :order => made.seed = 1
    :votes => _ = made.revise(made.stories[0], Story { ..made.stories[0], votes: 99 })
    :pin => made.close_with(2)
    :deletion => made.remove(2)
    :story => made.add(story(0, "Zoe Paz", 2))
    :count => {
      opener = copy made.stories[0]
      expect made.set_proof_count(opener, counted(opener, 8).proof_count)
    }
    :settling => expect settle(edit made, book_of(made))
  }
}

test "she's asked just when a replacement would lose something that she has entered" {
  set_time_limit(120s)
  (entered, replacement) = (each(Entered.all), each(Replacement.all))
  var made = each(sample.anthology(), Anthology())
  needs_story = entered is :votes | :pin | :deletion | :count | :settling
    or (replacement == :a_new_one and entered != :story)
  if made.stories.is_empty() and needs_story { return }

  make(entered, edit made)
  tab = open_with_saved(made)
  if replacement == :a_copy {
    open_file(tab, json.encode(anthology_of([story(1, "Ana", 2)])))
  } else {
    tab.click("File")
    tab.click(if replacement == :a_new_one { "Start a new anthology" } else { "Open the sample" })
  }

  // A new anthology keeps the budget.
  is_lost = entered != :nothing and (entered, replacement) != (:budget, :a_new_one)
  expect tab.is_visible("Replace") == is_lost
  if is_lost { expect stored(tab) == json.encode(made) }
}

test "a title that was entered before any story is only replaced if she agrees" {
  tab = open_tab("/")
  tab.click("Start your own")
  enter(tab, "Book title", "Sobremesa")
  tab.click("File")
  tab.click("Open the sample")
  expect tab.is_visible("Replace") and tab.value("Book title") == "Sobremesa"
}

test "a tab that still shows the sample asks before it replaces another tab's work" {
  tab = open_tab("/")
  save_elsewhere(tab, anthology_of([story(1, "Ana", 2)]), is_heard: false)
  tab.click("Start your own")
  expect tab.is_visible("Replace")
}

test "a saved copy gives the same book in another browser" {
  (home, away) = (open_tab("/"), open_tab("/", browser: "away"))
  enter(home, "Signatures", "5")
  home.click("File")
  home.click("Save a copy")
  open_file(away, home.downloads()[0].body)
  expect away.texts(css(".contents li")) == home.texts(css(".contents li"))
  expect away.count(css(".contents li")) == 11
}

test "a file that isn't a saved copy changes nothing" {
  tab = open_tab("/")
  open_file(tab, each(`{"name": "a package"}`, "Querida Inés:").bytes)
  expect tab.is_visible("That file isn’t a copy that was saved from this page.")
  expect tab.is_disabled("Undo")
}

test "a member whose name is spelled two ways in a file, or in the browser, gets one place" {
  var made = anthology_of(["Ana Ruiz", "Beto", "Cora"].map(name => story(0, name, 4)))
  made.format.signatures = 1
  edited = json.encode(made).replace("Beto", "ana ruiz").replace("Cora", "")
  tab = open_tab("/")
  if each(true, false) { open_file(tab, edited) } else { store_elsewhere(tab, edited) }

  // The budget has room for two of the three stories.
  expect verdict(tab) == ["Every member has a place", "2 members · 2 of 3 stories · 0 votes"]
  tab.click(role(:tab, "Submissions"))
  expect tab.texts(css(".members li")) == ["Ana Ruiz 1 of 2", "Anónimo 3 1 of 1"]
}

test "a settled book and its counts go to the printer, and into a saved copy" {
  set_time_limit(120s)
  home = open_settled("Order")
  enter_count(home, "Reunión de consorcio", "6")
  enter_count(home, "Jacarandá", "4")
  home.reload()
  order = paged_order(home)
  expect [order[1], order[2], order[9], order[13]] == [
    "Jacarandá 15–18",
    "Turno noche 19–26",
    "Reunión de consorcio 65–70",
    "Penal sobre la hora 89–93",
  ]
  expect sum(home) == "86 of stories + 4 front matter + 6 blank = 96 pages, 6 × 16"

  for item in ["Download the printer’s plan", "Save a copy"] {
    home.click("File")
    home.click(item)
  }

  plan = home.downloads()[0].body.utf8_lossy().lines()
  expect plan[4..6] == [
    "The book is settled.",
    "2 of its 14 lengths are from proofs. The rest are estimated from word counts.",
  ]
  expect plan.filter(it => it.ends_with("(from proofs)")) == [
    "15-18     Jacarandá, by Amparo Ledesma (from proofs)",
    "65-70     Reunión de consorcio, by Celeste Okada (from proofs)",
  ]
  expect plan.has("19-26     Turno noche, by Bruno Szwarc")
  expect plan.has("89-93     Penal sobre la hora, by Facundo Roldán")

  away = open_tab("/", browser: "away")
  open_file(away, home.downloads()[1].body)
  expect paged_order(away) == order and away.is_visible("This book is settled.")
  expect away.texts(css(".order li:has(.proof-note) b")) == ["Jacarandá", "Reunión de consorcio"]
}
