# Reviews

## 2027-01-08, after “Fewest votes” (6bf9c5c)

Two small bugs, both in reading what the editor enters. None was found in the choice of stories, the page numbers or saving.

### Bugs

**1. Ctrl+Z in a field doesn't undo the last change, and can erase an earlier proof count.**

- **Input:** on the sample, settle the book and go to Order. Type 4 as the proof count of “Jacarandá”, and press Enter. Take “Corte de luz” out of the book, from its menu. Click the empty proof field of “Penal sobre la hora”, press Ctrl+Z, and click the Book tab.
- **Right answer:** “Corte de luz” is back, with 14 stories and 105 votes, and the count of 4 stays. README.md says that Ctrl+Z undoes a change, and nothing was being typed.
- **What it did:** “Corte de luz” stayed out, with 13 stories and 99 votes. The count of “Jacarandá” was erased and the anthology saved, with no message. The Undo button brings the count back, if she notices.
- **Also:** on the sample, type 7 in “Fewest votes”, press Enter, and then Ctrl+Z. The book should be back at 105 votes. The field showed 0, but the book stayed at 95 votes until she left the field. Clicking Undo at that point put the field back to 7, still with 95 votes. A proof count that has just been entered does the same.

**2. A pasted fraction with three decimals is read as a thousand times as much.**

- **Input:** on the sample, paste `Nuevo;Tomás Quiroga;2.600;0,750;tercera;tenso`, as from a sheet that averages its votes, and add it.
- **Right answer:** the row is refused, since “0,750” isn't a whole number, as “1.5” is refused now. Nobody writes 750 that way.
- **What it did:** it said “1 new story.”, and gave “Nuevo” 750 votes. That pushed “Sudestada” out of the book. “7,333” likewise gave 7,333 votes, though that one could be meant.

### For the owner to decide

Each of these follows the rules as they're written, but could hurt.

1. **Should there be a way to correct a member's name on all their stories at once?** Settle the sample, and change “Bruno Szwarc” to “Bruno Schwarz” on “Turno noche”, and then on “El ascensorista”. Between the two edits he's two members, so “El ascensorista” goes into the approved book, which falls 14 pages short. It stays after the second edit, and the notice that named it goes. She has to take it out by hand, and editing it first puts it in too. README.md's “To respell a member's name, edit one of their own stories” holds only for capitals, spaces, invisible marks and apostrophes.
2. **Should raising “Fewest votes” swap a story for one with even fewer?** With the ticket's seven rows and the setting at 8, “El andén” (7 votes) gives way to “Apuntes” (2), with a whole signature to spare. At 10, “Borrador” (0) replaces “La siesta” (9), and the book has 4 votes. A notice names them. This is README.md's question 1.
3. **Should a story that nobody voted for go into a settled book?** Settle those rows with the setting at 3, and paste `Buena,Zoe Paz,500,9,first,comic` and `Nada,Zoe Paz,100,0,first,comic`. “Nada” goes in. Its notice says nothing of votes, and is gone after a reload. This is README.md's question 3.
4. **Should a paste mention cells past the sixth?** `A,Ana,100,1,first,comic,B,Bea,200,2,third,tense` is “1 new story.”, and Bea's story is dropped without a word. Ignoring those cells does allow a column of notes.

### What was tried

All of it was on the built page, in Chromium.

- **200 random anthologies** of up to 12 stories, with pins, proof counts, and drawn formats, aims and fewest votes. The choice, the page numbers, the sums, the labels, the notices and the table of type sizes matched a separate brute-force model. All 59 remedies that were offered ended their shortfalls.
- **637 random changes to 44 settled books** matched a plain list: moving, putting in, taking out, deleting, leaving out, releasing, pasting, changing an author, counts, type sizes and reloads, with Undo and Redo.
- **Entering:** the edges of “Fewest votes”, numbers typed the Argentine way, and two dozen odd pastes, with quotes, mixed separators, invisible marks and words that look like headings.
- **Saved work:** replacing it and getting it back, opening a copy twice, a copy that's cut short or out of range, two unreadable saves, full storage, and two tabs changing one book.
- **The page:** dragging by mouse and keys, a phone's width, a very long title and name, and contents of several pages in nine formats.
- **Size:** with 150 submissions and 1,584 pages, a change took about 2 seconds, and the table of type sizes 15. With 400 very short stories in 320 pages, they took 10 and 58. The owner has accepted the speed.
