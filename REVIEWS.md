# Reviews

## 2027-01-08, after “Fewest votes” (6bf9c5c)

Two small bugs, both in reading what the editor enters. None was found in the choice of stories, the page numbers or saving.

### Bugs

**1. Ctrl+Z in a field doesn't undo the last change, and can erase an earlier proof count.**

- **Input:** on the sample, settle the book and go to Order. Type 4 as the proof count of “Jacarandá”, and press Enter. Take “Corte de luz” out of the book, from its menu. Click the empty proof field of “Penal sobre la hora”, press Ctrl+Z, and click the Book tab.
- **Right answer:** “Corte de luz” is back, with 14 stories and 105 votes, and the count of 4 stays. README.md says that Ctrl+Z undoes a change, and nothing was being typed.
- **What it did:** “Corte de luz” stayed out, with 13 stories and 99 votes. The count of “Jacarandá” was erased and the anthology saved, with no message. The Undo button brings the count back, if she notices.
- **Also:** on the sample, type 7 in “Fewest votes”, press Enter, and then Ctrl+Z. The book should be back at 105 votes. The field showed 0, but the book stayed at 95 votes until she left the field. Clicking Undo at that point put the field back to 7, still with 95 votes. A proof count that has just been entered does the same.

**2. A pasted fraction with three decimals is read as a thousand times as much.**

- **Input:** on the sample, paste `Nuevo;Tomás Quiroga;2.600;0,750;tercera;tenso`, as from a sheet that averages its votes, and add it.
- **Right answer:** the row is refused, since “0,750” isn't a whole number, as “1.5” is refused now. Nobody writes 750 that way.
- **What it did:** it said “1 new story.”, and gave “Nuevo” 750 votes. That pushed “Sudestada” out of the book. “7,333” likewise gave 7,333 votes, though that one could be meant.

### For the owner to decide

Each of these follows the rules as they're written, but could hurt.

1. **Should there be a way to correct a member's name on all their stories at once?** Settle the sample, and change “Bruno Szwarc” to “Bruno Schwarz” on “Turno noche”, and then on “El ascensorista”. Between the two edits he's two members, so “El ascensorista” goes into the approved book, which falls 14 pages short. It stays after the second edit, and the notice that named it goes. She has to take it out by hand, and editing it first puts it in too. README.md's “To respell a member's name, edit one of their own stories” holds only for capitals, spaces, invisible marks and apostrophes.
2. **Should raising “Fewest votes” swap a story for one with even fewer?** With the ticket's seven rows and the setting at 8, “El andén” (7 votes) gives way to “Apuntes” (2), with a whole signature to spare. At 10, “Borrador” (0) replaces “La siesta” (9), and the book has 4 votes. A notice names them. This is README.md's question 1.
3. **Should a story that nobody voted for go into a settled book?** Settle those rows with the setting at 3, and paste `Buena,Zoe Paz,500,9,first,comic` and `Nada,Zoe Paz,100,0,first,comic`. “Nada” goes in. Its notice says nothing of votes, and is gone after a reload. This is README.md's question 3.
4. **Should a paste mention cells past the sixth?** `A,Ana,100,1,first,comic,B,Bea,200,2,third,tense` is “1 new story.”, and Bea's story is dropped without a word. Ignoring those cells does allow a column of notes.

### What was tried

All of it was on the built page, in Chromium.

- **200 random anthologies** of up to 12 stories, with pins, proof counts, and drawn formats, aims and fewest votes. The choice, the page numbers, the sums, the labels, the notices and the table of type sizes matched a separate brute-force model. All 59 remedies that were offered ended their shortfalls.
- **637 random changes to 44 settled books** matched a plain list: moving, putting in, taking out, deleting, leaving out, releasing, pasting, changing an author, counts, type sizes and reloads, with Undo and Redo.
- **Entering:** the edges of “Fewest votes”, numbers typed the Argentine way, and two dozen odd pastes, with quotes, mixed separators, invisible marks and words that look like headings.
- **Saved work:** replacing it and getting it back, opening a copy twice, a copy that's cut short or out of range, two unreadable saves, full storage, and two tabs changing one book.
- **The page:** dragging by mouse and keys, a phone's width, a very long title and name, and contents of several pages in nine formats.
- **Size:** with 150 submissions and 1,584 pages, a change took about 2 seconds, and the table of type sizes 15. With 400 very short stories in 320 pages, they took 10 and 58. The owner has accepted the speed.

## 2027-01-08, a second look at the same code (e7305d7)

Two more bugs, one of which can hide a shortfall. The code hasn't changed since the review above, so its bugs and questions are still open.

### Bugs

**1. A proof count is saved under the wrong type size if she goes straight from its field to the type slider.**

- **Input:** on the sample, at 11 pt, settle the book and go to Order. Type 13 as the proof count of “Sudestada”, and don't press Enter. Click the slider's track one step to the left, at 10½ pt. Then click it back at 11 pt.
- **Right answer:** the count belongs to 11 pt, where she typed it, as README.md says. So at 10½ pt it's out of date and the book fits, and at 11 pt the budget falls 4 pages short. That's what happens if she presses Enter first, or drags the slider's knob with the mouse.
- **What it did:** the reverse. At 10½ pt it said “From proofs” and fell 4 pages short, and the printer's plan had “47-59 Sudestada, by Tomás Quiroga (from proofs)”, for a size that has no proofs. Back at 11 pt the count was “Out of date: 13 pages at 10½ pt”, and the page said “Every member has a place” in 96 pages, though the book takes 100. A reload kept that.
- **Also:** it happens in Submissions too, and when the knob is dragged by touch, in Chromium's emulation. If she was correcting a count, the story is left with none for 11 pt.

**2. The search among the submissions doesn't find words that the table shows.** This one is small.

- **Input:** on the sample, set “Fewest votes” to 5, go to Submissions, and search for `First person`, and then for `Too few votes`.
- **Right answer:** the seven rows that say “First person”, and then the three that say “Too few votes”.
- **What it did:** it found no row for either, though `first` finds the seven. `Second person`, `No room` and `Page 7` find nothing either.

### For the owner to decide

Each of these follows the rules as they're written, but could hurt.

1. **Should titles that differ only by accents get a notice, as names do?** On the sample, paste `Jacaranda,Amparo Ledesma,1500,12,third,tender`. It's “1 new story.”, and the book prints both “Jacarandá” and “Jacaranda”, with no notice. So pasting a sheet again after its accents were corrected can print a story twice.
2. **Should a paste say when it would put proof counts out of date?** Settle the sample, and enter 13 for “Sudestada”, so that it falls 4 pages short. Paste `Sudestada,Tomás Quiroga,2601,10,third,tense` as an update. The list says only “Words from 2600 to 2601”, and the shortfall goes, since the estimate is back. The story's row then says “Out of date”, but the story's form and the remedies warn beforehand.
3. **Should a replaced anthology outlast a change in another tab?** Start a new anthology, and confirm “Undo can bring that back, but only until you close this page”. Type a book title in a second tab. Undo is now disabled in the first, which is still open, and the old anthology is gone. README.md gives this limit, but the question doesn't.
4. **Should making a sequence's first story the opener bring the sequence along?** On the sample, start a sequence with “Jacarandá”, put “Sudestada” after it, and make “Jacarandá” the opener. It leaves the sequence with no message, and “Sudestada” is printed 13th.

### What was tried

All of it was on the built page, in Chromium. Apart from the above, it found nothing that matters.

- **The ticket's “same as today's”:** 120 random anthologies with many ties, saved without the setting, gave the same stories, order, sums and notices as a build from before it (e6473fd).
- **240 random pins from the menus,** in 20 books, including replacing the opener and the closer. The final orders kept the pins of a separate model, and each downloaded printer's plan matched its running order and covered every page once.
- **The mood:** 24 shuffled books of 9 to 61 stories, just over half of them bleak, each built to have an order that repeats no mood or author. The page found one every time, and again on four presses of “Try another order”.
- **Half-finished entries:** going from a typed field straight to a button, a tab, a switch or the slider, refused values, dead-key accents, a browser set to es-AR, Escape and Ctrl+Z in the form, and a double click on Delete.
- **The table:** searching, sorting, and filtering by a name that has a comma or is then corrected. The list of members above it puts “Álvaro” after “Zoe”, though the table doesn't.
- **Saved work:** storage that's blocked, coming Back to the page after another tab's change, 130 Undos, and odd book titles as file names. With a title of 240 characters, “Save a copy” gave no file.
