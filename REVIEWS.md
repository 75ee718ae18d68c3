# Reviews

## 2027-01-09, of commit 2738535

I read the server and the page, and tried the built server by its calls and in Chromium. That covered strangers and readers calling the studio, choices sent at once, double clicks, going offline, another account signing in under an open tab, two editors demoting each other, and a kill and restart. In the studio it covered clashing edits, unsaved scenes, a draft deleted or published while it was being edited, facts added on a slow network, and the longest texts compared. I also tried marks, rehearsal, download, the email, and up to 231,000 books.

I found no way to get a scene whose saved conditions fail, to change a page or a choice, or to see another reader's book.

### Bugs

**1. A fact that's typed into a scene's form, but not picked from the list, is dropped without a word.**
- Input: "Mara is dead" is a fact, and "Supper with Mara" is published with no conditions. Edit the scene, type `Mara is dead` under "Must not be true", press Tab, and press Save.
- Right answer: the scene rules that fact out, or the form says that it hasn't been picked. After Tab, or a click elsewhere, the field goes on showing "Mara is dead" as any filled field does, so the author has reason to think that it's set.
- What it did: Save went through with no warning, and the scene had no conditions. The only sign was the usual "It has no conditions" on the next screen. A reader for whom Mara is dead then got "Supper with Mara", which stays in her book for good. A new scene's form did the same, and also dropped `You have eaten` from a choice's "Makes true".

**2. Enough finished books shut the studio, and nothing in the app can open it again.**
- Input: ten scenes, each with one choice that makes 50 facts true, of which the last is an ending. Sixty readers finish 6,708 books between them, which took a script about a minute. No book is waiting.
- Right answer: authors can still open, edit and publish scenes. README.md warns only that the waiting board can be refused. Anyone may join, and there's no limit on finished books.
- What it did: Waiting, Scenes, Facts, a scene's own screen and its edit form all showed only "Something went wrong." Their queries got 507, for a request's 256 MB of memory. Publish and Withdraw are on the scene's screen, so they can't be reached. A restart changed nothing, and books can't be deleted. Readers could still read.
- It takes a large world. This one still worked at 6,149 books, and the sample at 231,357.

**3. A fact can't be picked if 100 others contain its wording and sort before it.**
- Input: add the facts "Edward has met villager 0" to "Edward has met villager 99", and then "War". In a scene's form, type `War` under "Must be true".
- Right answer: "War" is offered, since it exists and was typed in full.
- What it did: it listed the 100 about Edward, with no "War", no "Add the fact", and no sign that the list was cut. There's no more of its wording to type.

### For the owner to decide

I saw each of these. The first three are gaps that README.md or NOTES.md names.
- **A reminder can hide an ending.** Rae picks "Row", and its author then makes it an ending. In her next book "What happens" says "The far bank comes up.", with no "The End". She picks it, gets "The boat sinks.", and the book is finished. Nothing on her screen says that a reminder may be out of date. This is the open question in NOTES.md.
- **Two choices with the same words share one reminder.** A second "Row", which she had never made, showed the first one's passage and its ending, though it had neither.
- **"Write their scene" doesn't rule out later facts.** "Breakfast with Mara" was published with the conditions that it gave. An edit then let an earlier choice make "Mara is dead" true, and a reader who made that choice got the breakfast.
- **Enter picks the first fact that contains what was typed, even if another is just that.** `Mara is dead` and Enter picked "Ivo thinks Mara is dead". The form does show which.
- **A choice that's reworded keeps its count in the studio.** After "Row" became "Burn the boat", that had one book, in which "Row" was chosen. Marks go the other way: even a space added after "Swim" took its mark away.
- **Single asterisks inside words make italics.** `F*ck the tide, sh*t.` was shown as "Fck the tide, sht.", partly in italics, and `5 * 3 * 2` as "5 3 2".
- **"Your book" doesn't follow changes,** as the reading screen does. After a choice was made elsewhere, an open one still said "You have yet to choose."
- **The notice "Fact added" covers Save and Cancel** while it shows, in a window of 1280 by 800.
