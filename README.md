# Story Anthology Order

A page for the editor of a writing workshop's yearly anthology. It estimates each submission's printed length, picks and orders stories to fill whole signatures with a place for every member, and shows the book as facing pages. Once the workshop approves a book, she can settle it and enter its real lengths from the printer's proofs. It has no server, and saves your work in the browser.

It's written in Stet, whose pages are experimental. It has only been tried in Chromium.

    stet run --watch    # serves the page, and needs Node 22.15 or later
    stet test           # some of the tests need Chromium
    stet prove
    stet release        # writes the site to site/dist

## Using it

It opens on an invented workshop. Play with that, or press **Start your own**.

- **Submissions:** enter each story's title, author, words, votes, narrator and mood, or paste rows from a spreadsheet in English or Spanish.
- **Correcting a name:** when you give a story a different author, and its present one has other stories, the form offers to change the name on all of them, and says how many. Unticked, just that story passes to the other author. Ticked, it's one change and one Undo, and pins and proof counts stay. If the name is another member's, the two become one, with that member's spelling, and the rule on left-out stories still applies.
- **Paste rows:** a row that's the same in all six columns as an entered story, or as an earlier row, is a repeat, and is skipped and counted. Any other is new if no story entered before the paste has its title and author. The rest differ, and are listed with their old and new values before anything is added. One choice covers them all: skip them, which is the default, update the stories, or add them as new stories. An update takes the row's words, votes, narrator and mood, and keeps the story's spelling, its pin and its place among the pins. If several entered stories have that title and author, or several unlike rows do, none is updated, and the list says so. One Undo takes back a whole paste.
- **Pasted numbers** are whole. A votes cell can't have a point or a comma. Words may mark thousands with either, as in 2.600 or 2,600, but only after one to three digits that don't begin with 0, and with three digits after the mark. Any other row is refused by its line, and nothing is pasted until it's mended.
- **Budget and type:** set the signatures, the page size and the type size. The book follows at once. If the budget falls short, the page says by how much, and offers changes that would make it fit. One is **Release every pin**, which releases the opening, the closing, the sequences and the kept stories, and leaves out what's left out.
- **Fewest votes,** from 0 to 9,999, has the page pass over stories with fewer votes than that, even if pages stay blank. They say “Too few votes” among the submissions, unless they're left out. A pinned story goes in whatever its votes. Otherwise such a story goes in only to give its author a place: if they have no other that may go in, or there's no room for one. It's then their only one, and a notice names it. As few go in as can. Each may be any of its author's that isn't left out, and is chosen by the aim together with the rest of the book. If the budget falls short, the page still shows the slimmest book. The setting is saved, and starts at 0 in the sample, a new anthology and an older save.
- **Book:** leaf through it with the arrows, or jump from the contents or the plan of the whole book.
- **Order:** pin the opener, the closer and any sequences, keep a story in or leave it out, or try another order. The trays and their Add menus give each story's author, and its words too where title and author are both shared.
- **Type sizes:** see which stories each size would gain or lose.
- **Settle this book** fixes its stories and their order, as shown. It's offered when the book has a story and fits the budget. **Reopen** asks first, and returns to the page's own proposal, with your pins and proof counts.
- **While it's settled,** edits, pastes, the aim, the fewest votes and the format only renumber the pages. You can move a story, put a submission in or take a story out, by its handle in the running order or from its menu, unless that would break a pin, put in a left-out story or take out a member's only one. You can release a pin or leave a story out, but not set or reorder other pins. A story that's deleted or left out leaves the book. If a member is left with no story in it, their shortest goes in last, before any closing, with a notice. The table of type sizes shows this same book at each size.
- **If a settled book runs over,** it keeps every story. The usual remedies are offered, except **Release every pin**, and so are up to three stories whose going would alone end the shortfall, fewest votes first.
- **Proof counts:** enter the pages that a story took in the proofs, from 1 to 999, beside its length among the submissions, and they replace its estimate everywhere. Empty the field to clear it. A settled book's running order has the same fields, and Enter goes on to the next. A count belongs to the page size, type size and word count that were showing when you typed it, however you leave its field. While any of those differs it's shown as out of date, and the estimate is used. A remedy that would put counts out of date says so.
- **File:** download a page-by-page plan for the printer, which says whether the book is settled and marks the lengths from proofs, or save a copy to open in another browser.
- **A save that can't be read** is reported, and the page opens on the sample. It offers that save to download, exactly as it was stored, through later changes and reloads, until you discard it and confirm that. If there are several, each has its own offer.

Ctrl+Z undoes a change and Ctrl+Shift+Z redoes it, until the page is closed or another tab makes a change. They do so in a field too, unless it has unfinished typing, which is text that you haven't yet entered or left. Then Ctrl+Z takes back all of that typing, Ctrl+Shift+Z brings it back, and nothing else changes. In a dialog they only edit its text, as the browser does.

## Limits

- **A paste ignores cells past the sixth,** without a word, so a sheet can have a column of notes.
- **Titles that differ only by accents are different stories,** with no notice. Pasting a sheet again after its accents were corrected can print a story twice.
- **A paste doesn't warn that it will put proof counts out of date.** The story's row says so afterward.
- **The search among the submissions misses some words that the table shows,** such as “First person”, “Too few votes”, “No room” and “Page 7”.
- **A change in another tab ends Undo,** even for a replaced anthology, though the question before replacing it doesn't say so.
- **Making a sequence's story the opener takes it out of the sequence,** with no message.
- **The list of members puts a name that begins with an accent last,** so “Álvaro” comes after “Zoe”.
- **“Save a copy” may give no file if the book's title is very long,** as with 240 characters.

## The rules, and how each is checked

The rules are in `site/src/rules/`. Start at `proposal.stet`, whose claims are about the book that the page shows. `settled.stet` and `by_hand.stet` have those of a settled book. What's proved holds for every anthology and format, within the limits that follow the table.

Three rules compare the page's book with **other books**. Those are in the same format, have every member and every pinned story, and keep the rule on left-out stories. A member's **shortest** story is the one that takes the least room. One that's left out counts only if all of theirs are.

| Rule | Proved | Only tested |
|-|-|-|
| Every member has a story, or the page reports that the budget falls short. | Every book, settled or not, has a story by each member. It falls short exactly when it has more pages than the budget. Unless it's settled, it falls short only if every other book would, and none by less. | That each remedy that's offered ends the shortfall, and which stories are offered to take out. |
| A member is one person, however their name is typed. | No story has a blank author, and names that count as the same have one spelling. That holds after any edit, and for whatever is read from a file or the browser. | The notice of names that differ only by accents. |
| Correcting a member's name on all their stories changes nothing else. | Their other stories take the corrected one's name, and are otherwise as they were. Nobody else's change. Unless it joins two members, no story enters, leaves or moves in a settled book. | When the offer is made, its count, and that it's one Undo. The case where another tab has deleted the story in the form. |
| Stories, front matter and blanks add up to whole signatures. | The three counts add up to whole signatures. The book has its title pages, credits, contents and foreword. It has no more blanks than its right-hand starts and its last signature need. | That each page is counted under the right one of the three. That the foreword comes after the contents, and starts on the right. |
| The contents match the page numbers. | The contents list every story once, in the book's order. Each story runs unbroken from the page that they give, and appears nowhere else. If stories are to start on the right, they do. No page of the contents has more lines than the estimate allows. | That a full page of those lines fits as it's drawn, in each page size and type size. |
| No story is cut to fit. | A story goes in as it was submitted, at most once. The estimate gives it pages enough for all its words. | The estimate's count of lines and characters to a page. |
| A story takes exactly its proof count while that applies, and otherwise its estimate. | The rule holds in every book, and in the choice of stories. A count applies just while the page size, type size and word count are those that it was entered at. Entering one changes only the story that she saw, and nothing if that has been corrected or replaced since. A correction or a paste keeps it. Each of a story's pages is given at least a line of text to draw. | That a count gets the story and the format that were showing when she typed it. The marks on the page and in the printer's plan. |
| In a settled book, a story enters, leaves or moves only by hand, or as the rules on members and left-out stories require. | Settling keeps the stories and the order that were shown, in any format. Other than by hand, a story leaves only if it's deleted or left out. An unpinned one enters only as the shortest of a member who has none in the book, and goes last, before any closing. The rest keep their order, unless that would break a pin. **Reopen** does nothing until she confirms. | That the book is carried from each change to the next, so that the rule holds over a run of them. Where a released story goes if it's in the way of a pin. |
| A change by hand does what was asked, or nothing. | Moving or putting in is refused just if it would break a pin or put in a left-out story. Taking out is refused just if the story is pinned or is its author's only one in the book. Otherwise that story alone moves, enters or leaves. | The reason that's given. |
| Pins hold. | Settled or not, a pinned story is in the book. Nothing comes before the opening, after the closing or inside a sequence, and each of those is in the editor's order. Pinning a story puts it where she asked, and changes no other. In a settled book, she can only release a story or leave it out. Releasing every pin leaves none pinned in. | Replacing the opener or the closer, and that a settled book refuses that. |
| A story that's left out stays out. | It's printed only if all of its author's are left out, and then it's the only one of theirs. No remedy changes which stories are marked as left out. | That the one that comes back is the shortest, and that no remedy that's offered would bring back a different one. |
| A story with too few votes is passed over. | This is proved for a book that isn't settled, and for stories that aren't pinned or left out. Such a story is printed only as its author's one story. No other book that fits has fewer such stories. | That putting the setting back gives the same book. That at 0, the order and the choice among equals are as they were before there was a setting. |
| The rest of the budget is well spent. | Unless the book is settled, no other book that fits does better by the chosen aim. The rule on too few votes comes first, so a book doesn't count if it has more such stories. | That the table of type sizes gives the books that those sizes would. |
| Every pasted row is added, used as an update, counted as a repeat or named as skipped. | Rows are rightly sorted into repeats, new stories and rows that differ. Only a repeat or a row that differs can be skipped. Each row that's to be added or used as an update ends up in the anthology, and nothing else is added. | That the form counts or names each row, and that each choice does what it says with the rows that differ. |
| A paste changes an entered story only if the editor chose to update. | The rule holds, and the story then takes only the row's words, votes, narrator and mood. No other story has the row's title and author, and no row that has them disagrees with it. Every story keeps its pin and its place. | That one Undo takes back a paste. |
| Changing one story loses no other. | Adding, correcting or deleting a story loses no other. A story keeps the words, votes, narrator and mood that it was given. A correction is refused if its story has been corrected or replaced since the form was opened, and it respells no other member. | That a story keeps its title and its author's name, apart from spaces and the member's spelling. |
| Saved work isn't lost without a question. | Every story that's read from a saved copy is kept. **Discard it** erases a save that can't be read only after she confirms. | That the page asks before it replaces her work. That a save that can't be read is offered, downloads exactly as it was stored, and is lost in no other way. |
| The order varies the mood. | Nothing. It comes from a random search, so a long book's may not be the very best. | That no order of up to six stories is better, with any pins and narrators, and that a book of 18 and a harder one of 31 repeat no author or mood. |

The proofs stop at these points:

- **What goes in and comes out is only tested.** That's reading what's typed or pasted, that a button, menu or drag asks for the right change, and all that's drawn or downloaded, including the notices. So are Undo and its keys, and that what's saved reads back the same.
- **Which names and titles count as the same is only tested.** The rules on members, corrections and pastes all rest on that.
- **Lengths are estimates or proof counts,** so nothing is proved of the pages that the printer will really need.
- **The rules on too few votes and on the budget's best use take the left-out stories that came back as given.** Bringing back a different one might give a better book.
- **That the page never panics or hangs is only tested.** Just the code in `anthology.stet`, which changes and pins the stories, is proved free of numbers and indexes out of range. That doesn't cover sorting a paste, or working out a book.

Two things are checked as the page runs. A saved copy is refused if it has a number out of range, or two stories with one id. And the stories that the search picks are used only if they fit and include every member, which is proved to be so whenever any book fits.

## The owner's decisions

- **If all of a member's stories are left out, the shortest comes back,** with a notice.
- **“Fewest votes” never causes a shortfall.** If the budget only fits with a story that has too few votes, that goes in, with a notice.
- **A settled book ignores “Fewest votes”.** If a member's story has to go into one, it's their shortest, whatever its votes.
- **Mood affects only the order,** and not which stories are chosen.
- **The contents give each title one line.** The page shortens a longer one with “…”.
- **Ordinary browser storage is enough,** and a reload may lose what's still being typed.
- **A saved story with no author opens as a member of its own,** such as “Anónimo 3”.
- **In a settled book, a released story that's in the way of the other pins goes just outside its opening, sequence or closing,** and the page says so. That's the first of two stories in the opening, the middle of a sequence, or the last of two in the closing. No other story changes its order.
- **The speed is enough for a slim book.** With 150 submissions and 384 pages, a change took about 0.4 seconds, and the table of type sizes repeats most of that work nine times. With 150 submissions and 1,584 pages, a test took about 7 seconds to open the page, and nearly a minute more to show that table. A settled book needs no search, and with 150 stories in it a change took about 0.3 seconds.

## Where the brief was silent

- **A member is anyone who has submitted a story.** Names that differ only in capitals, in invisible marks, in the number or kind of spaces around their words, or in which of ' ’ ‘ ´ and \` is the apostrophe, are one member, but accents count. Titles are compared in the same way. To respell a member's name in one of those ways, edit any of their own stories.
- **Members whose names differ only by accents are named in a notice,** for as long as both are there, since they may be one person or two. Tildes and diaereses count as accents, and so do marks such as those of ç and ø.
- **A saved copy's names are put right as it opens.** Each member gets the spelling on their first story. A name that has only invisible marks counts as no author.
- **A form can't be saved over another tab's change to its story.** It says so, and offers to add what was typed as a new story. If the story has only been deleted, saving brings it back.
- **A pasted row whose third cell begins with “words” or “palabras” is taken for headings,** and is named as skipped. Blank lines are ignored.
- **A pasted row that repeats an entered story still disputes an unlike row** with its title and author, since the sheet then has two such stories. Neither is an update.
- **A paste does only what its list showed.** If another tab saves a moment before it's confirmed, and that changes the list, nothing is pasted until she confirms again.
- **The page asks before it replaces anything that she has entered,** even a title or a change to the sample. A new anthology keeps the format, but not the aim or the fewest votes.
- **A member's shortest story takes the least room,** counting the blank after it if stories start on the right. Several members' stories that go into a settled book at once keep the submissions' order.
- **A settled book says nothing of too few votes.** Its stories stay with no notice, and the others still say “Not in the settled book”.
- **The notice of a story that the rules put in** is shown in the tab that made the change, until it's dismissed, that story is changed or the page is reloaded.
- **A left-out story that came back into a settled book stays,** in any format, until its author has one that isn't left out. Then it leaves, and their shortest goes in last.
- **A settled book's pinned stories don't move one by one.** That's any in the opening, the closing or a sequence of two or more, so release them first. A kept story can be moved, but not taken out.
- **A book stays settled even if all its stories are deleted.** A new anthology and the sample open unsettled.
- **A settled order that was edited by hand is put right as it opens,** so that it has every member and every pin.
- **A book is only settled as it was shown.** If another tab has just changed it, the page says so and settles nothing.
- **The story's form reads numbers by the browser's language,** and not by the rule for pastes. In English, 7,333 typed there is 7333 votes.
- **A count that's being typed is entered before any other change,** as an Undo of its own. If another tab has corrected, replaced or deleted its story meanwhile, it isn't entered, and the page says so.
- **A count's last page is drawn half full,** since the count doesn't say where the text ends. The field of a count that's out of date is empty, so that the same number can be entered afresh.
- **Lengths without a count are estimates,** and haven't been compared with a printer's proofs. They allow 6.4 characters to a Spanish word, 0.45 em to a character, lines 1.35 em apart, and eight lines for a story's heading. The constants are in `grid.stet`.
- **The budget is a ceiling.** If the stories need fewer signatures, the book is slimmer and the page says so.
- **Once everyone is in,** the rest goes to the most votes, unless the editor aims for the most stories or the most pages of them.
- **The order avoids** the same author twice in a row, the same mood, a similar mood and the same narrator. It weighs them at 16, 12, 2 and 1, and looks for the lowest total.
- **A member's place outranks leaving a story out.** Their last story can't be left out, though deletions can leave them only such stories. The one that then comes back has the fewest pages, and votes settle a tie. So another format can bring back another, and such a format isn't offered as a way out of a shortfall.
- **Pages are numbered from the half title,** and the book's own pages are in Spanish.

## Stet's parts

It uses the starter's look, data_table, sortable, undo, uploads, icons, dialog, toasts, tabs, menus, tooltips, shortcuts and combobox. It leaves out these:

- **panes,** since the settings have one natural width, and move below the book on a phone.
- **zoomable,** which is for pictures. The facing pages are text, with buttons in the contents, and the browser's zoom enlarges them.
- **MultiSelect,** since pinned stories have an order and move between trays, which sortable does.
- **data_table for the running order,** which is a list that mustn't be sorted, with a line drawn through its rows. A settled one uses sortable.
- **data_table and diff_view for the pasted rows that differ,** which are a few sentences each, in the order of their lines. diff_view compares files or prose, and not a story's columns.
