# Story Anthology Order

A page for the editor of a writing workshop's yearly anthology. It estimates each submission's printed length, picks and orders stories to fill whole signatures with a place for every member, and shows the book as facing pages. It has no server, and saves your work in the browser.

It's written in Stet, whose pages are experimental. It has only been tried in Chromium.

    stet run --watch    # serves the page, and needs Node 22.15 or later
    stet test           # some of the tests need Chromium
    stet prove
    stet release        # writes the site to site/dist

## Using it

It opens on an invented workshop. Play with that, or press **Start your own**.

- **Submissions:** enter each story's title, author, words, votes, narrator and mood, or paste rows from a spreadsheet in English or Spanish.
- **Budget and type:** set the signatures, the page size and the type size. The book follows at once. If the budget falls short, the page says by how much, and offers changes that would make it fit.
- **Book:** leaf through it with the arrows, or jump from the contents or the plan of the whole book.
- **Order:** pin the opener, the closer and any sequences, keep a story in or leave it out, or try another order.
- **Type sizes:** see which stories each size would gain or lose.
- **File:** download a page-by-page plan for the printer, or save a copy to open in another browser.

Ctrl+Z undoes a change and Ctrl+Shift+Z redoes it, until the page is closed or another tab makes a change.

## The rules, and how each is checked

The rules are in `site/src/rules/`, which has no vars or views. Start at `proposal.stet`.

| Rule | Proved | Only tested |
|-|-|-|
| Every member has a story, or the page reports that the budget falls short. | Every proposed book has a story by each author. It counts as short exactly when it has more pages than the budget. | That it's short only if nothing could fit, and by as little as possible. Recognizing two spellings of one name. |
| Stories, front matter and blanks add up to whole signatures. | The three counts add up to a whole number of signatures. | What the front matter has in it, and that no blank is there without need. |
| The contents match the page numbers. | Each story runs unbroken from the page that the contents give, and no page of a story is anywhere else. If stories are to start on the right, they do. | That the contents have enough pages for all their lines. |
| No story is cut to fit. | A story goes in as it was submitted, at most once, with pages enough for all its words by the estimate. | The estimate's count of lines and characters to a page. |
| Pins hold. | A story that's pinned in is in the book. Nothing comes before the opening, after the closing or inside a sequence. Ordering the book never reorders the stories within one of those. | Setting the pins, by menu or by dragging, and that their order is carried through the selection. |

It's also only tested that the selection is the best for the chosen aim, against every subset of up to eight stories, and that the order varies the mood, against every order of up to five. The order comes from a random search, so a longer book's may not be the very best. Nothing that's drawn, saved, pasted or downloaded is proved: page tests read those back.

## Where the brief was silent

- **A member is anyone who has submitted a story.** Names that differ only in capitals or spaces are one member, but accents count.
- **Lengths are estimates,** and haven't been compared with a printer's proofs. They allow 6.4 characters to a Spanish word, 0.45 em to a character, lines 1.35 em apart, and eight lines for a story's heading. The constants are in `grid.stet`.
- **The budget is a ceiling.** If the stories need fewer signatures, the book is slimmer and the page says so.
- **Once everyone is in,** the rest goes to the most votes, unless the editor aims for the most stories or the most pages of them.
- **The order avoids** the same author twice in a row most of all, then the same mood, a similar mood, and the same narrator.
- **A member's place outranks leaving a story out.** Their last story can't be left out, and if deletions leave them only such stories, the shortest comes back with a notice.
- **Pages are numbered from the half title,** and the book's own pages are in Spanish.

It's meant for a slim book. With 150 submissions and 384 pages, a change took about 0.4 seconds, and the table of type sizes repeats most of that work nine times.

## Stet's parts

It uses the starter's look, data_table, sortable, undo, uploads, icons, dialog, toasts, tabs, menus, tooltips, shortcuts and combobox. It leaves out these:

- **panes,** since the settings have one natural width, and move below the book on a phone.
- **zoomable,** which is for pictures. The facing pages are text, with buttons in the contents, and the browser's zoom enlarges them.
- **MultiSelect,** since pinned stories have an order and move between trays, which sortable does.
- **data_table for the running order,** which is a list that mustn't be sorted, with a line drawn through its rows.
