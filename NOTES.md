# Notes

## Open questions about the spec
None.

## Rules that must always hold

### Reading
A story is what has happened in one book. Each book keeps rules 1 to 8 by itself.

1. A reader never gets a scene whose conditions her story fails.
2. She gets the earliest published of the scenes that fit her story and that she hasn't read in that book.
3. She never gets a scene twice in one book, and never gets a draft or a withdrawn scene.
4. With no scene available she keeps her place. As soon as one is, she can go on, unless the book is finished.
5. A page that she has been given never changes or disappears, whatever an author does. That covers its words, its choices and what they do, including which of them are endings.
6. Each choice is made only once, and is never taken back. She can't pass a page without making its choice.
7. The facts of her story change only by her own choices, and just as those choices say.
8. She's never given a page that has no choice to make.

### Books
9. A book is finished just when she has made an ending in it. It then never gets another page, and is never waiting.
10. Nothing done in one book changes another, and a choice lands only on the book and page where she saw it.
11. Her books are numbered from 1, and none is ever deleted. A new one has no facts and nothing read.
12. She can begin another just when each of her books is finished or waiting, fewer than three are unfinished, and some published scene fits a story with no facts. It gets its first page at once.

### Writing
13. A scene's place in the order of publication never changes, no two scenes share one, and a scene that's published later comes after it.
14. A scene that has ever been published can be withdrawn, but not deleted.
15. No save overwrites another person's without asking, and nobody publishes or deletes a scene that has changed since they saw it.

### Who may see and do what
16. A **visitor** sees only the serial's title and introduction, and can join as a reader.
17. A **reader** sees and adds to her own books, and nobody else does, not even an editor. She can't see scenes that she hasn't reached, what a choice would do or whether it's an ending before she makes it, or facts that are marked secret.
18. An **author** can read as any reader does. Authors also see every scene and fact, including each other's drafts, and the situations where books wait. They write scenes, add, edit and delete facts, and change only their own scenes.
19. An **editor** can do all that an author can, to anyone's scene. Only editors name the serial, see who has an account, invite people and give roles.
20. Nothing that an author or an editor is sent says whose a book is, or which books share a reader. They see situations and counts, from which they may still guess in a very small audience.

### The waiting board
21. Every waiting book is counted in exactly one situation, on exactly one page.
22. When "Write their scene" leaves nothing out, the conditions that it fills in fit those books, and no unfinished book whose facts then differ from theirs.

### Marks
23. On the page that awaits her choice, a choice is marked just when she has made it in another of her books, finished or not, and the mark counts just those books. It's the same choice if it's in the same scene and has exactly the same words.
24. Nobody else's choices have any effect on her marks.

### A scene's form
25. A scene is never saved without a fact that its form appears to have.
26. Nobody is asked to overwrite another person's facts without being shown them.

### A large audience
27. However many books there are, authors can still find, write, edit, publish and withdraw scenes.

## Other rules that a user would notice
- Every fact is false when a story begins.
- An ending changes facts as any choice does. "The End" follows its passage, and closes the book on screen, in print and in the download. A rehearsal stops there too.
- Her first book begins even if no scene fits it. If she can't begin another, she's told every reason why.
- A book "has a page to read" if she has a choice to make in it, or if a scene fits and she has yet to turn to it.
- "Begin another book" and its reasons are left off the reading screen while the book that it shows has a page to read.
- A mark names its books, lowest number first. Of more than three, it names the three highest and counts the rest. If two choices on a page have the same words, both get the mark.
- A marked choice has a reminder, "What happens", which is closed at first. It has the passage that she got, and then "The End" if the choice ended her book. That's so even if an author has since changed the choice, since she never learns what it would do now. With neither, there's no reminder. Opening one doesn't pick the choice.
- If she has made a choice in several books, its reminder comes from the one in which she was given that scene last, or among equals the highest numbered. That has the newest wording in which she has made it.
- Marks and reminders aren't in "Your book", in print, in the download or in a rehearsal.
- "Read" and "Your book" open the book that she last began or chose in, and name any others that have a page to read. Opening a book, or turning its page after a wait, doesn't change which that is.
- Book 2 is read at /read/2, and bound at /book/2. Those addresses always mean the signed-in reader's own book.
- Her shelf lists her books, newest first. It's linked to once she has two, and from then on a book's cover and its download have its number. The day that a book was finished is in her own time zone.
- A story that was saved before there were books is its reader's Book 1, and no choice that was saved then is an ending.
- A scene that's edited, or withdrawn and brought back, keeps the place that it got when it was first published. No book that has it gets it again.
- A waiting reader's next page is fixed when she turns to it, and not when a scene is published. So she gets any edit that its author has made meanwhile.
- A secret fact may decide her next scene, so she can sometimes guess one from her next page, or from having to wait.
- A scene can't both need and rule out a fact, and a choice can't make one both true and false.
- A reader's page is fixed from the moment that she's given it, even if she hasn't chosen yet and its scene is then withdrawn.
- A choice may have a short passage of its own, which she reads only if she makes it.
- Any author may reword a fact, or change whether it's secret, and there's no history of that. It changes the list beside a reader's page at once. That list isn't part of her book.
- No two facts may differ only in capitals, or in the kind or number of spaces between their words. If an earlier release saved such a pair, neither can be edited without rewording it. A fact can be deleted only if no scene tests it and no version of a scene changes it.
- A scene can't be saved while a fact that was added from its form is still on its way to the server.
- Nor can it while any of its fact fields holds words that haven't been picked. That field says to pick a fact or clear it, and keeps the words. Spaces alone don't count.
- A fact whose wording is just what was typed in a fact field, apart from capitals and spacing, is offered first, and Enter picks it. If that list has it already, picking it only clears the words. Up to 100 others that contain the words follow, in alphabetical order.
- While the form asks "Keep mine" or "Use theirs" about a list of facts, it shows each fact that's saved in that list, or that it's empty. If it's asking about a choice that she has removed, it shows both of that choice's saved lists.
- Typing a scene's title, text, choices or passages is about as quick however many facts there are.
- One press empties a scene's "Must not be true", whether the scene is new or being edited.
- A draft needs only a title. A published scene needs text and from one to six choices, and an edit to it takes effect as soon as it's saved.
- A pair of single asterisks around some words makes italics. Any others are shown as they were typed, apart from a line of just three, which is a break.
- A scene's text may have 20,000 characters. Each list of facts that it tests or changes may have 50.
- A scene carries the name that its author had when its text or choices were last saved, even if an editor saved them.
- Waiting books are in the same situation if the same facts hold in them. A book stops being listed once a scene fits, even before its reader has turned to it.
- The board has ten situations to a page: the most crowded first, and among equals the one that has waited longest. Its totals and "Common ground" cover every page. An author whose page no longer exists sees the last one.
- A situation names three fitting drafts at most: those that test the most facts, and among equals the most recently added. "and N more" opens the rest, in the same order.
- "Write their scene" needs the facts that hold in those books, or the 50 most recently added of them.
- It rules out each other fact, secret or not, that holds in some unfinished book or is made true by a choice of a published scene, as that scene now stands. An ending doesn't count as such a choice, here or for the warning that new readers can't reach a scene. Of more than 50, it takes those that hold in the most unfinished books, and among equals the most recently added.
- If either list was cut, the form says how many facts were left out of the two together. It's the same form after a reload, even if those books have moved on.
- "Write her scene", in a rehearsal, does the same, but of more than 50 facts that hold it needs those that came to hold last. A link under "Common ground" needs its one fact, and rules out none.
- The studio counts books, including those of authors and disabled accounts. Only the board's "Readers" counts people, and it's shown however few there are. The counts for scenes, versions, choices and facts include finished books. A rehearsal isn't counted.
- The board, each count of books and "Write her scene" come just after the rest of their screen. If one can't be made, only that part says so.
- "It would reach N of M" is brought up to date every few seconds, and the rest of the studio as soon as anything is saved.
- The list of facts says "by an ending" of a scene where only endings make that change.
- A reader who has asked for emails gets one for each change that ends the wait of any of her books, with no daily limit. It names each of those books by number, with a link. If the scene is withdrawn before she comes back, the book is waiting again, and she gets another when that ends. Her books are looked at just after the change, so one whose page she has turned by then isn't named.
- A long word in a title, a choice, a name or a fact wraps. Only one's own name in the top bar is cut short instead.
- The sample can only be loaded while there are no scenes and no facts. If the serial has no title yet, it gets the sample's, and the sample's introduction too unless an editor has written one.
