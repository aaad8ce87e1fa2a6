# Story Anthology Order

This page helps the editor of a writing workshop to fit a year's stories into a printed book. A printer binds pages in folded bundles called signatures, and the workshop can only afford so many. The page estimates each story's length, chooses stories so that every member has a place, orders them to vary the mood, and shows the book as facing pages. Once the workshop approves the book, the editor can settle it and enter its real lengths from the printer's proofs.

It has no server, and saves your work in the browser. It's written in Stet, whose pages are experimental, and has only been tried in Chromium.

## Making a book

Run `stet run --watch`, which needs Node 22.15 or later, and open the address that it prints. The page opens on an invented workshop.

1. Press **Start your own**, type 2 in **Signatures**, and press Enter. That's a budget of 32 pages.
2. Press **Paste rows**, paste these, and press **Add them**. The columns are title, author, words, votes, narrator and mood.

   ```
   La siesta,Ana Ruiz,2600,9,first,tender
   Borrador,Ana Ruiz,1200,1,third,comic
   El andén,Beto Sosa,1400,7,third,tense
   Vidrios,Cora Vidal,950,8,second,bleak
   Gorriones,Cora Vidal,1400,5,first,comic
   ```

3. Open the **Order** tab, which gives each story's pages.

   | Story | Pages |
   |-|-|
   | Gorriones | 7–12 |
   | El andén | 13–18 |
   | La siesta | 19–28 |
   | Vidrios | 29–32 |

The sum at the top reads “26 of stories + 4 front matter + 2 blank = 32 pages, 2 × 16”. All three members have a place, and there's no room for “Borrador”.

From here, change the page size, the type size or any other setting, and the book follows at once. Leaf through the **Book** with the arrows, or jump from its contents or its plan. **Submissions** is where you add and correct stories, and **Type sizes** shows which stories each size would gain or lose. The **File** menu downloads a page-by-page plan for the printer, or a copy to open in another browser.

## The rules

Each subject below ends with what's proved, which holds for every anthology and format, and what's only tested. A rule that isn't said to be proved is at most tested. **Decided** marks the owner's decisions. The other details were chosen where the brief, SPEC.md, was silent.

### Pages

Stories, front matter and blanks add up to whole signatures, and no story is cut to fit. Pages are numbered from the half title, and the book's own pages are in Spanish. **Decided:** the contents give each title one line, and shorten a longer one with “…”.

A story's length is estimated at 6.4 characters to a word and 0.45 em to a character, with lines 1.35 em apart and eight lines for its heading. Those figures are in `grid.stet`, and haven't been compared with a printer's proofs.

**It's proved** that the three counts add up, that the book has its title pages, credits, contents and foreword, and that it has no more blanks than its right-hand starts and last signature need. The contents list every story once, in order, with no more lines to a page than the estimate allows. Each story runs unbroken from the page that they give, starts on the right if that's asked for, and appears nowhere else. It goes in as it was submitted, at most once, and its estimate has room for all its words.

**It's only tested** that each page is counted under the right heading, that the foreword follows the contents and starts on the right, and that a full page of contents fits as it's drawn. So is the number of lines and characters to a page.

### Members and their names

A member is anyone who has submitted a story. Names, like titles, count as the same if they differ only in capitals, invisible marks, the spaces around their words, or which of ' ’ ‘ ´ and \` is the apostrophe. To respell a member's name in those ways, edit any of their stories. Accents do count, including tildes, diaereses and the marks of ç and ø, but a notice names any members who differ only by those.

If you give a story a different author, and its present one has others, the form offers to change the name on all of them, and says how many. Otherwise just that story passes to the other author. If the new name is another member's, the two become one, with that member's spelling.

**It's proved** that no story has a blank author and that each member has one spelling, after any edit and in any save that's opened. Changing a name on all of a member's stories alters nothing else about the others, such as their pins and proof counts, and nobody else's stories. Unless it joins two members, it leaves a settled book's stories and order alone.

**It's only tested** which names and titles count as the same, though the proofs on members, corrections and pastes all rest on that. So are the notice, the offer, and a change of name after another tab has deleted the story in the form.

### Entering and pasting stories

A story's form can't be saved over another tab's change to that story. It says so, and offers to add what was typed as a new story. If the story has only been deleted, saving brings it back.

Pasted rows may be in English or Spanish. Blank lines are ignored, and a row whose third cell begins with “words” or “palabras” is named as headings and skipped. Numbers have to be whole, and votes can't have a point or a comma. Words may mark thousands with either, as in 2.600, with one to three digits before the mark that don't begin with 0, and three after it. A row that can't be read is named by its line, and holds back the whole paste. Each other row is one of three kinds:

- A **repeat** matches an entered story or an earlier row in all six columns. It's counted and skipped.
- A row is **new** if no story that was entered before the paste has its title and author. It's added.
- The rest **differ**, and are listed with their old and new values. You make one choice for them all: skip them, which is the default, update the stories, or add them as new stories.

An update takes the row's words, votes, narrator and mood. The story keeps its spelling, its pin and its position among the pins. The page can't tell which story is meant if several entered stories have that title and author, or if unlike rows do, even when one is a repeat. It then updates none, and the list says so. If another tab's save changes the list as you confirm it, nothing is pasted until you confirm again.

**It's proved** that adding, correcting or deleting a story loses no other, and that a story keeps the words, votes, narrator and mood that it was given. A correction is refused if its story has been corrected or replaced since the form was opened, and respells no other member. Pasted rows are sorted into the right kinds, and a new one is never skipped. Each row that's to be added or used as an update ends up in the anthology, and nothing else is added. A paste changes an entered story only if you chose to update and it's clear which is meant, and then only in those four columns.

**It's only tested** that a story keeps its title and author, that the form counts or names every row, and that each choice does what it says.

### Choosing the stories

Every member gets a place first. The rest of the budget goes to the most votes, unless you aim for the most stories or the most pages of them. The budget is a ceiling, so if the stories need fewer signatures, the book is slimmer and the page says so. **Decided:** mood affects only the order, and not the choice.

If the budget falls short, the page says by how much, shows the slimmest book, and offers remedies that would each make it fit.

Several rules use a member's **shortest** story. That's the one that takes the least room, counting the blank after it if stories start on the right, and the most votes settle a tie. A left-out story counts only if all of theirs are left out.

**It's proved** that every book has a story by each member, and falls short exactly when it has more pages than the budget. A book that isn't settled is also compared with every **other book** that's in the same format, has every member and pinned story, and keeps the rule on left-out stories. It falls short only if they all would, and none by less. None that fits does better by your aim, unless it has more stories with too few votes.

**It's only tested** that each remedy ends the shortfall, and that the table of type sizes gives the books that those sizes would.

### Fewest votes

This setting, from 0 to 9,999, has the page pass over stories with fewer votes, even if pages stay blank. They say “Too few votes” among the submissions, unless they're left out. It's 0 in the sample, a new anthology and a save that doesn't give it.

A pinned story goes in whatever its votes. Otherwise such a story goes in only to give its author a place, when they have no other that may go in or there's no room for one, and a notice names it. It may be any of theirs that isn't left out, and is chosen by the aim along with the rest of the book.

**Decided:** the setting never causes a shortfall. A settled book ignores it, and says nothing of too few votes.

**It's proved,** for a book that isn't settled, that such a story is printed only as its author's one story, unless it's pinned or left out. No other book that fits has fewer of them.

**It's only tested** that putting the setting back gives the same book, and which order and choice among equals the page makes at 0.

### Left-out stories

A story that you leave out stays out, but a member's place comes first. So you can't leave out their last story. **Decided:** if deletions leave a member with only left-out stories, the shortest comes back, with a notice.

Which one is shortest depends on the format, so a format that would bring back another isn't offered as a remedy. In a settled book, the one that came back stays in any format, until its author has a story that isn't left out. It then leaves, and their shortest goes in.

**It's proved** that a left-out story is printed only if all of its author's are left out, and is then the only one of theirs. No remedy changes which stories are marked as left out.

**It's only tested** that the one that comes back to a book that isn't settled is the shortest, and that no remedy would bring back another.

### Pins and order

In **Order**, you can pin stories to the opening, the closing or a sequence, keep one in anywhere, or try another order. The trays and their menus give each story's author, and its words too if title and author are both shared. The remedy **Release every pin** releases all of those pins, and leaves out what's left out.

Around the pins, the order avoids putting side by side the same author, the same mood, a similar mood and the same narrator. It weighs those at 16, 12, 2 and 1, and a random search looks for the lowest total, so a long book's order may not be the very best.

**It's proved** that a pinned story is in the book, settled or not. Nothing comes before the opening, after the closing or inside a sequence, and each of those is in your order. Pinning a story puts it where you asked and changes no other, and releasing every pin leaves none.

**It's only tested** that a new opener or closer replaces the old one, that no order of up to six stories is better, and that two books of 18 and 31 repeat no author or mood.

### A settled book

**Settle this book** fixes the stories and their order as they're shown. It's offered when the book has a story and fits the budget. If another tab has just changed the book, the page says so and settles nothing. The book stays settled, even if all its stories are deleted, until you press **Reopen** and confirm. That returns to the page's own proposal, with your pins and proof counts. A new anthology and the sample open unsettled.

Edits, pastes and settings then only renumber the pages, and the table of type sizes shows this same book at each size. The other submissions say “Not in the settled book”. The book changes only in these ways:

- You can move a story, put one in or take one out, by its handle or its menu. You can't break a pin, put in a left-out story, or take out a pinned story or a member's only one. So a story in the opening, the closing or a sequence of two or more has to be released before it moves.
- You can release a story or leave it out, but not set or reorder other pins. **Decided:** a released story that's in the way of the other pins, as in the middle of a sequence, goes just outside its opening, sequence or closing, and the page says so. No other story changes its order.
- A story that's deleted or left out leaves the book.
- **Decided:** a member who has no story in the book gets their shortest, whatever its votes. It goes last, before any closing, and several keep the submissions' order. The tab that made the change shows a notice, until it's dismissed, that story is changed or the page is reloaded.

If the book runs over, it keeps every story. The usual remedies are offered, except **Release every pin**, and so are up to three stories whose going would alone end the shortfall, fewest votes first.

**It's proved** that settling keeps the stories and the order that were shown, in any format, and that **Reopen** does nothing until you confirm. A change by hand is refused just for the reasons above, and otherwise moves, adds or removes that story alone. Pinning can only release a story or leave it out. Other than by hand, a story leaves only if it's deleted or left out. An unpinned one enters only as the shortest of a member who has none in the book, and goes last, before any closing. The rest keep their order unless that would break a pin.

**It's only tested** that the book is carried from each change to the next, so that those rules hold over a run of them. So are the reason that's given for a refusal, the refusal of a new opener or closer, where a released story goes, and which stories are offered to take out.

### Proof counts

A proof count is the number of pages that a story took in the printer's proofs, from 1 to 999, and it replaces the estimate everywhere. Type it among the submissions, or in a settled book's running order, where Enter goes on to the next. Empty the field to clear it. The story's last page is drawn half full. The printer's plan marks these lengths, and says whether the book is settled.

A count belongs to the page size, type size and word count that were showing as you typed it, however you leave its field. While any of those differs, the count is shown as out of date, its field is empty, and the estimate is used. A remedy that would put counts out of date says so.

A count that's being typed is entered before any other change, as an Undo of its own. If another tab has corrected, replaced or deleted its story meanwhile, it isn't entered, and the page says so.

**It's proved** that a story takes exactly its count while that applies, and otherwise its estimate, both in the book and in the choice of stories. Entering a count changes only the story that you saw, and a correction or a paste keeps it. Each of a story's pages is given at least a line of text to draw.

**It's only tested** that a count gets the story and the format that were showing as it was typed.

### Undo

Each change is one Undo, even a whole paste or a change of name. Ctrl+Z undoes and Ctrl+Shift+Z redoes, until the page is closed or another tab makes a change. If a field has typing that you haven't yet entered or left, they take back and restore all of that typing instead. In a dialog they only edit its text. All of this is only tested.

### Saved work

**Decided:** ordinary browser storage is enough, and a reload may lose what's still being typed. The page asks before it replaces anything that you've entered, even a title or a change to the sample. A new anthology keeps the format, but not the aim or the fewest votes.

A save is put right as it opens. Each member gets the spelling on their first story, and a settled order gets every member and every pin. **Decided:** a story with no author opens as a member of its own, such as “Anónimo 3”. A name that has only invisible marks counts as none.

A save can't be read if it has a number out of range or two stories with one id, which is checked each time. If that's the browser's own save, the page says so and opens on the sample. It offers each such save to download, exactly as it was stored, through later changes and reloads, until you discard it.

**It's proved** that every story that's read from a save is kept, and that **Discard it** erases a save only after you confirm.

**It's only tested** that what's saved reads back the same, that the page asks before it replaces your work, and that a save that can't be read is offered and is lost in no other way.

## Where the proofs stop

- What goes in and comes out is only tested. That's reading what's typed or pasted, that a control asks for the right change, and all that's drawn or downloaded.
- Lengths are estimates or proof counts, so nothing is proved of the pages that the printer will really need.
- The proofs on too few votes and on your aim take the left-out stories that came back as given. Bringing back another might give a better book.
- The stories that the search picks are checked each time, and used only if they fit and include every member. That's proved to be so whenever any book fits.
- That the page never panics or hangs is only tested. Just `anthology.stet`, its parts, `names.stet` and `wording.stet` are proved free of numbers and indexes out of range. That doesn't cover sorting a paste, or working out a book.

## Limits

- A paste ignores cells past the sixth without a word, so a sheet can have a column of notes.
- A paste doesn't warn that it will put proof counts out of date. The story's row says so afterward.
- Titles that differ only by accents are different stories, with no notice. Pasting a sheet again after its accents were corrected can print a story twice.
- The story's form reads numbers by the browser's language, and not by the rule for pastes. In English, 7,333 typed there is 7333 votes.
- The search among the submissions misses some words that the table shows, such as “First person”, “Too few votes”, “No room” and “Page 7”.
- The list of members puts a name that begins with an accent last, so “Álvaro” comes after “Zoe”.
- Making a sequence's story the opener takes it out of the sequence, with no message.
- A change in another tab ends Undo even for a replaced anthology, though the question before replacing it doesn't say so.
- **Save a copy** may give no file if the book's title is very long, as with 240 characters.
- **Decided:** the speed is enough for a slim book. With 150 submissions and 384 pages, a change took about 0.4 seconds, or 0.3 in a settled book of them all. The table of type sizes repeats most of that work nine times. With 1,584 pages, a test took about 7 seconds to open the page, and nearly a minute more to show that table.

## Working on the code

    stet test       # some of the tests need Chromium
    stet prove
    stet release    # writes the site to site/dist

The code is in `site/src`, and its tests are beside it.

- `rules/` has the rules and their claims. Start at `proposal.stet`, which turns an anthology into the book that the page shows. `settled.stet` and `by_hand.stet` cover a settled book.
- The files at the top hold the page's state. Every change goes through `desk.stet`, which saves it and can undo it.
- `views/` draws the page.
- `pages.tests` and `rules/helpers.tests` have the tests' shared helpers. Spec functions and the tests' models may look like copies of the code that they check, and are kept apart on purpose.

Of Stet's parts, the page uses the starter's look, data_table, sortable, undo, uploads, icons, dialog, toasts, tabs, menus, tooltips, shortcuts and combobox. It leaves these:

- It doesn't use panes, since the settings have one natural width, and move below the book on a phone.
- It doesn't use zoomable, which is for pictures. The facing pages are text, and the browser's zoom enlarges them.
- It doesn't use MultiSelect, since pinned stories have an order and move between trays, which sortable does.
- The running order isn't a data_table, since it mustn't be sorted and has a line drawn through its rows.
- The pasted rows that differ use neither data_table nor diff_view, since they're a few sentences each, about a story's columns.
