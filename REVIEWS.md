# Reviews

## 2027-01-09, of commit 2738535

I read the server and the page, and tried the built server by its calls and in Chromium. That covered strangers and readers calling the studio, choices sent at once, double clicks, going offline, another account signing in under an open tab, two editors demoting each other, and a kill and restart. In the studio it covered clashing edits, unsaved scenes, a draft deleted or published while it was being edited, facts added on a slow network, and the longest texts compared. I also tried marks, rehearsal, download, the email, and up to 231,000 books.

I found no way to get a scene whose saved conditions fail, to change a page or a choice, or to see another reader's book.

### Bugs

**1. A fact that's typed into a scene's form, but not picked from the list, is dropped without a word.**
- Input: "Mara is dead" is a fact, and "Supper with Mara" is published with no conditions. Edit the scene, type `Mara is dead` under "Must not be true", press Tab, and press Save.
- Right answer: the scene rules that fact out, or the form says that it hasn't been picked. After Tab, or a click elsewhere, the field goes on showing "Mara is dead" as any filled field does, so the author has reason to think that it's set.
- What it did: Save went through with no warning, and the scene had no conditions. The only sign was the usual "It has no conditions" on the next screen. A reader for whom Mara is dead then got "Supper with Mara", which stays in her book for good. A new scene's form did the same, and also dropped `You have eaten` from a choice's "Makes true".

**2. Enough finished books shut the studio, and nothing in the app can open it again.**
- Input: ten scenes, each with one choice that makes 50 facts true, of which the last is an ending. Sixty readers finish 6,708 books between them, which took a script about a minute. No book is waiting.
- Right answer: authors can still open, edit and publish scenes. README.md warns only that the waiting board can be refused. Anyone may join, and there's no limit on finished books.
- What it did: Waiting, Scenes, Facts, a scene's own screen and its edit form all showed only "Something went wrong." Their queries got 507, for a request's 256 MB of memory. Publish and Withdraw are on the scene's screen, so they can't be reached. A restart changed nothing, and books can't be deleted. Readers could still read.
- It takes a large world. This one still worked at 6,149 books, and the sample at 231,357.

**3. A fact can't be picked if 100 others contain its wording and sort before it.**
- Input: add the facts "Edward has met villager 0" to "Edward has met villager 99", and then "War". In a scene's form, type `War` under "Must be true".
- Right answer: "War" is offered, since it exists and was typed in full.
- What it did: it listed the 100 about Edward, with no "War", no "Add the fact", and no sign that the list was cut. There's no more of its wording to type.

### For the owner to decide

I saw each of these. The first three are gaps that README.md or NOTES.md names.
- **A reminder can hide an ending.** Rae picks "Row", and its author then makes it an ending. In her next book "What happens" says "The far bank comes up.", with no "The End". She picks it, gets "The boat sinks.", and the book is finished. Nothing on her screen says that a reminder may be out of date. This is the open question in NOTES.md.
- **Two choices with the same words share one reminder.** A second "Row", which she had never made, showed the first one's passage and its ending, though it had neither.
- **"Write their scene" doesn't rule out later facts.** "Breakfast with Mara" was published with the conditions that it gave. An edit then let an earlier choice make "Mara is dead" true, and a reader who made that choice got the breakfast.
- **Enter picks the first fact that contains what was typed, even if another is just that.** `Mara is dead` and Enter picked "Ivo thinks Mara is dead". The form does show which.
- **A choice that's reworded keeps its count in the studio.** After "Row" became "Burn the boat", that had one book, in which "Row" was chosen. Marks go the other way: even a space added after "Swim" took its mark away.
- **Single asterisks inside words make italics.** `F*ck the tide, sh*t.` was shown as "Fck the tide, sht.", partly in italics, and `5 * 3 * 2` as "5 3 2".
- **"Your book" doesn't follow changes,** as the reading screen does. After a choice was made elsewhere, an open one still said "You have yet to choose."
- **The notice "Fact added" covers Save and Cancel** while it shows, in a window of 1280 by 800.

## 2027-01-09, of commit a4025e9

The code is as it was for the review above, so I tried what that doesn't mention, on the built server and in Chromium.

- Accounts: invitations that were repeated or already used, joining with an address that's invited or taken, and an author demoted while writing.
- Mail, through a relay of my own: refused and full mailboxes among good ones, addresses and a title that aren't ASCII, and an outage followed by a kill.
- Writing: unsaved scenes for two situations and in two tabs, also over plain HTTP on a local network; two people adding and removing choices; a choice removed while its new fact was on its way; a scene edited while "Publish?" or "Delete?" was open; double clicks and held keys; a 51st fact; and too long a text.
- Reading: Back and reload after choosing elsewhere, odd prose, printing in dark mode, and books of up to 1,000 long pages.
- The server: extreme numbers, odd addresses, calls from another site, two servers on one folder, and a log that was cut short. It started on that log with a warning, and without the choices that were cut off.

I couldn't try README.md's Docker and backup steps, since the tool that `stet deploy` needs wasn't installed.

I found one bug, which is of speed. I too found no way to get a scene whose saved conditions fail, to change a page or a choice, or to see another reader's book.

### Bugs

**1. Typing a scene's text gets slower with every fact in the world, until the form can't keep up.**
- Input: add 3,000 facts, "Villager 0 has heard the bell" to "Villager 2999 has heard the bell". Open "New scene", add six choices, and type 500 characters in "Text", each as soon as the page has taken the last. No fact is picked or searched for.
- Right answer: it takes about 5 seconds, as it does with seven facts. The text has nothing to do with the facts, and there's no limit on them.
- What it did: it took 83 seconds, and 44 with 1,000 facts. No key was lost. The edit form is slow too: in a world of 600 scenes and 3,000 facts of about 55 characters, with curly quotes, each key took half a second.
- It takes a large world, or a slow device. With 300 facts a key took 35 ms, and 150 ms with Chromium's processor slowed four times. Fewer choices make it faster.

### For the owner to decide

I saw each of these. The first follows from a rule in NOTES.md.
- **A former author's new name can be published without her knowing.** Ann was made a reader. Her account then said of her name only "It goes on the cover of your book", and she changed it to her real one. An editor added a full stop to her scene, and the next reader got it with that name as its byline.
- **"Keep mine" drops a condition that its author was never shown.** Ann added "Mara is dead" to a scene's "Must not be true", while an editor added "Ivo is dead" and saved. Her form said only "Conditions rules out: This changed while you were editing", with "Keep mine" and "Use theirs". She kept hers, and a reader for whom Ivo is dead got the scene. Conditions aren't among a scene's versions, so the studio had no trace of the editor's.
- **Enter in a choice's wording saves a published scene at once.** An author added the choice "Let Mara drown", and pressed Enter before she had given it its fact. The next reader was offered it, with no passage and no effect, and her page is fixed. Publishing asks first, but this doesn't.
- **The cover counts bylines, and calls them authors.** The first editor published six scenes as "The Editor", changed her name, and published a seventh. The cover said "7 pages so far, by 2 authors".
- **One unfinished draft stops a rehearsal with drafts.** A draft that has only a title fits every story, and has no choice to make. The rehearsal stopped there, and couldn't reach a finished draft that was added after it.
- **Verse and right-to-left text are drawn badly.** Indents and the blank lines between stanzas are dropped, and a line separator (U+2028) shows as a box. A scene in Hebrew has its large first letter at the left, apart from the rest of its word.
