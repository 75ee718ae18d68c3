# Looseleaf

A serial that a fiction collective writes as loose scenes, and that each reader gets in an order of her own. A scene says which facts must or must not hold, and its choices change those facts. After each choice, a reader gets the earliest published scene that fits her story and that she hasn't read.

- **Readers** choose their way through, and their pages build into a book that they can print or download. When no scene fits, they keep their place, and can ask for an email when one does. A choice that's an ending finishes the book. Once each of a reader's books is finished or waiting she can begin another, with up to three unfinished, and they go on her shelf. A choice that she has made in another book is marked, with a reminder of what happened there.
- **Authors** have a studio. It shows the situations where books are waiting, and how many of them a scene would reach as it's being written. They can also see where each fact is used, compare a scene's versions, and rehearse the world with or without its drafts.
- **Editors** also name the serial, and give out roles. Any editor can demote or disable another.

"Write their scene" starts a scene for one situation. It needs the facts that hold there, and rules out the others that any unfinished book has or any published scene can make true without ending the story, up to 50 of each. It goes by the world as it is when it's pressed, so **a fact that comes into the world later isn't ruled out**, and the scene can reach books in which that holds. The same goes for a fact that only a draft can make true so far, or only a page that a reader still has open from before an edit or a withdrawal.

[NOTES.md](NOTES.md) has the rules, and any open question.

## Starting it

    ADMIN_EMAIL=you@example.com ADMIN_PASSWORD=a-long-password stet run --watch

Open http://127.0.0.1:8081 and sign in with those, which makes you the first editor. Under Studio, then Scenes, you can load a sample world. Anyone else can join as a reader, with a code that's mailed to them, and `stet run` prints that mail. It needs Node 22.15 or later, and so do the tests, some of which also need Chromium:

    stet prove --thorough
    stet test --thorough --scripts

## What's proved

The proofs trust Stet's store, and that signing in finds the right user. All of them have two limits.

- They're about the server, from the call that it's sent to its reply. So a scene's conditions are the ones that were saved, and it isn't proved that those are what its author typed.
- They're about calls that finish. They don't rule out a panic, or a call that's refused for needing too much memory or time. "How large it can get", below, says when that happens.

### Every change that the server can save

These also cover any kind of change that's added later, and are checked again at each save. A story is what has happened in one book, and the rules hold for each book by itself.

- A reader is only given a published scene that she hasn't read in that book and whose conditions her story meets. No such scene is passed over for one that was published later.
- A choice never leaves her waiting while there's such a scene.
- A book is finished by making an ending in it, and in no other way. It then stays finished, and gets no more pages.
- Her books are numbered from 1 with no gaps, and none is ever deleted.
- A page is never removed from her book. It keeps the version of its scene that she was given, and that version never changes.
- A choice that has been made is never changed or made again, and her facts change only as her choices say.
- Nobody but its reader changes a story, or which of her books "Read" opens.
- A published scene has a choice, and keeps its place in the order of publication for good. A new place comes after all the others, and no two scenes share one, even if they're published together.
- Every page that she's given has a choice to make.
- Only authors and editors write facts and scenes. Only its author or an editor changes a scene or its versions, and only an editor the title page.
- A scene can only be saved with facts that exist, and a fact that's in use is never deleted. A scene keeps all of its versions until it's deleted.
- Only an editor sets someone else's name, and only a reader turns her own emails on or off.

Two of those, that no place is shared and that every page has a choice, rest on the scenes having been that way before the change. That's proved of a new world, and of each change to it. Scenes that another release saved are checked before the server starts.

### Reading

- A choice is sent with its book and page. It's accepted just when that page awaits her choice and offers this one. What's saved is the choice that she picked, on that page.
- Turning the page in a book of hers is never refused, and makes no choice for her. It gives her a page whenever a scene is available and the book isn't finished.
- She can begin another book just when each of hers is finished or waiting, fewer than three are unfinished, and some published scene needs no facts. It has the next number, no facts, and one page, which is the earliest scene that fits.
- Choosing, turning and beginning each change one book and no other. Choosing or beginning makes it the one that "Read" and "Your book" open.
- Her shelf has each of her books, newest first, with its count of pages, its last page's title, and whether it has a page to read, is waiting or was finished and when. It lists just the reasons why she can't begin another. Their wording, and that a refusal repeats them, are only tested.
- Her book has each of her pages, in order, with the words that she was given and the choice that she made there. Her bookmark, from which the reading screen is drawn, has her latest page and choice, says rightly whether she's choosing, waiting, able to go on or finished, and lists just the facts of her story that aren't secret.
- On the page that awaits her choice, a choice is marked just when she has made one with exactly those words, in that scene, in another of her books. The mark has just those books, lowest first. No other page has marks.
- A mark's reminder has the passage that she got, and whether it was an ending, from the one of those books in which she was given that scene last. So after an edit it says what happened then, which **may not be what would happen now**.

### What a reader can find out

It's proved that her book, her bookmark, her shelf and any refusal of a choice tell her nothing but these, and which of her books "Read" opens:

- Her own pages' words, authors and dates, and the wording of their choices.
- The choices that she made, with their passages and whether they were endings.
- The facts of her story that aren't secret.
- Whether each of her books can go on, and whether some scene could open a new one.
- Through marks, which pages of her other books are the scene that she's on.

So they say nothing more about drafts, scenes that she hasn't reached, what other choices would do, secret facts or other readers. Nobody else's choices affect her marks. She may still guess a secret from which scene she gets, or from having to wait. The other calls that a reader can make are only tested, and nothing checks how long a reply takes.

The compiler also checks that only six functions in src/access.stet, and the rules, can open a story. For five of them it doesn't check who calls them. The sixth shows six of the authors' queries all of the stories, with each reader's side by side. So it's only tested that nothing sent says whose a book is, or which books share a reader.

### The studio

- Each waiting book is counted in exactly one situation, the one that has just its facts, on exactly one page of the board. No other book is counted in any, and none is empty. That's of the pages at one moment, since a situation can move while an author turns them.
- A look at the board has ten situations at most, and each names at most three drafts before "and N more". Its numbers of readers, books with a page to read, waiting books, finished books and situations cover every page. Asking for a page past the end gives the last.
- The conditions that the server gives for "Write their scene" fit those books. If it says that nothing was left out, they fit no unfinished book whose facts then differ. The same is true of a rehearsal's "Write her scene", which is given just when a reader would wait there. Which facts it picks, and how many it says were left out, are only tested.
- "It would reach N of M" has the number of waiting books, and the number of those that meet the conditions and don't have the scene. If that saved scene is then published, or that edit to a published one is saved, with nothing else changed meanwhile, exactly N of them can go on. For a scene that hasn't been saved yet, that last step is only tested.
- Publish, Withdraw and Delete only work if the scene's version, conditions and status are as the caller saw them. A new scene is saved whole, as a draft, and an edit never publishes or withdraws one. None of these affects another scene.
- A new fact is saved as it was given, secret or not, and a fact is only deleted if it's as the caller saw it. Adding, editing or deleting one leaves the others alone.
- The sample never replaces a title or an introduction that an editor has changed, and only loads if there are no scenes and no facts.
- An edit to a scene, a fact or the title page is saved whole, as it was sent, and only if Stet finds no clash with someone else's edit.

The compiler also checks that only the board, "It would reach", "Write her scene" and the three queries in src/counts.stet go through everyone's books, and that what's added to each save opens none. That no screen or form needs one of those six is only tested.

## What's only checked as it runs

Each save is refused if it would make two facts read alike. That's tested too, but not proved.

## What's only tested

- That an author's or an editor's fair call succeeds.
- The rest of a situation: its place in the list, its time, how its books arrived, which drafts would fit and in what order, and which facts "Write their scene" rules out. Also the counts under "Common ground", and how many books each scene, version, choice and fact has. src/routes.tests compares these, and the readers' books, marks and shelves, with a plain model over generated steps.
- Privacy, across every route. src/access.tests plays a scene in two worlds that differ in one secret, and compares what outsiders are sent. The secrets are an email address, a reader's choice, which reader is where, which books share a reader, a draft, a scene that she hasn't reached, a later edit, what another choice would do or whether it's an ending, what a marked choice has been changed to do, and a secret fact's wording or whether it holds for her. It also tests which roles may call what.
- All that the screens show and send, including italics, "The End", the mark on an ending, how a choice's mark names and counts its books, when it has a reminder, that neither is printed, downloaded or rehearsed, where "Begin another book" is offered, the warning that new readers can't reach a scene, that a choice is sent with the book and page that were shown, and that a filled-in form is the same after a reload. That includes that a scene is sent with just the facts that its author picked from the list, and isn't sent while one is only typed, which src/scenes.tests tries on a slow network. src/layout.tests tries the longest words in Chromium, at a phone's width and a laptop's.
- That a fact which is typed in full is offered first, and that the form shows the saved facts whenever it asks whose to keep. src/clashes.tests tries that with changes to every list. test/typing_speed.mjs times typing in Chromium, with seven facts and with 3,000.
- That the studio opens in large worlds, and that an author can do all her work while a count never comes. src/large_worlds.tests has those, and slow/large_worlds.mjs, which is run by hand, makes two of them on the built server.
- That a reader gets one email for each change that ends a wait, naming those books. The function that finds them is proved, but not which scenes it's given, the queueing or the sending.
- That a story saved before there were books becomes Book 1. test/before_books.mjs starts the server on data that the last such release wrote.
- Rehearsals, accounts and roles, calls that race, lost replies, crashes, restarts, and that the server won't start on unsound scenes.

## How large it can get

Everything is held in memory, and once three quarters of the server's is in use it takes no more pages or choices, and authors have only a small reserve. A request may use 256 MB and 10 s of processor time. Finding, writing, editing, publishing and withdrawing a scene open no book, so short of that, the number of books makes no difference to them.

The board and the counts go through every book, and are run again after each save while an author has them open. Measured once by hand, the slowest took about 0.1 s with 8,000 finished books of 500 facts, and so it did with 2,400 waiting ones. Past these limits the part says that it couldn't be made, and the rest of its screen works:

- **The board holds each situation's facts,** about 4.5 million in all. It was made with 9,000 situations of 500 facts, and not with 10,200. Finished books don't count toward that.
- **The board and "It would reach" test each waiting book against the published scenes,** and have 10 s for that. With 3,000 scenes that each take 51 conditions to rule out, the board was made with 2,100 waiting books. Expect it to stop at a few thousand in such a world.
- **Each of them, and "Write her scene", holds a list of the books,** which has room for about 4 million. The board was made with that many empty ones.

There's no limit on finished books, and a reader's own are all read for each of her screens. For one reader with 5,000 finished books of one page each, and the longest title, the shelf was 1.7 MB and took about 60 ms. With 5,000 books that marked all six choices of the largest scene, her bookmark was 280 KB and took about 15 ms. **One reader's own screens are refused at about 6,000 books of 500 facts,** though she can still reach the studio if she's an author. A book is sent whole, and 3,000 pages of the longest kind took 0.3 s in English.

## Finding your way

- src/story.stet picks the next scene and applies a choice. src/scene.stet says what a scene is.
- src/reading.stet is one of a reader's books, and src/shelf.stet is all of them. src/marks.stet finds the choices that she has made in the others.
- src/waiting.stet makes the board, and src/prefill.stet picks what "Write their scene" fills in. src/counts.stet has the studio's other counts of books.
- src/state.stet is what's saved, and src/rules.stet and src/story_rules.stet are what every change has to obey. src/pool_rules.stet is what has to be true of all the scenes at once. src/access.stet says who may see and do what.
- The other claims are at the top of the functions that they're about, apart from the proof of privacy, which is src/privacy.stet. proofs/found/ holds the proofs that took a long search, and is kept by `stet prove`.
- The other files in src/ export what the screens call. The .tests file beside each tries it, mostly through the page.
- share/ is what both the server and the page use. site/src/ has the readers' screens, and site/src/studio/ the authors'.

The page uses Stet's look, tables, diff view, dialogs, menus, toasts and combobox. Four parts that might have fitted were left out. The studio's sections are links and not `tabs`, since each has an address. Choices have no `shortcuts`, since a stray key shouldn't make one that can't be undone. There are no `tooltips`, so that hints and reminders can be read on a phone. And the shelf isn't a `data_table`, since it's drawn as books and has one fixed order.

## Putting it online
Stet's pages are experimental.

For a hosting service, run `stet release --verify --target x86_64-linux-gnu` and then `stet deploy docker`, which adds a Dockerfile and out/backup. Ship everything in out/, and give it these settings. `stet doc DEPLOY BACKUPS` has the rest.
- HOST=0.0.0.0 serves other machines, and PORT is 8080 by default. HOSTS lists the names that people call it by, separated by commas, such as notes.example.com or a router's nas.lan or nas.fritz.box. The server refuses any other, apart from an address or a local name such as localhost.
- STET_BEHIND_PROXY=https says that a proxy in front of it handles TLS. With no proxy, as on a local network, set it to `none`. Passwords and cookies then travel unencrypted.
- DATA is the folder that it saves in, which has to be on a disk that lasts. After the first start, set DATA_THERE=1, so that it won't start empty if that disk is missing. Back it up with `out/backup --from FOLDER --to NEW_FOLDER`, and never with cp. A release from before there were books won't start on data that this one has opened, so take a backup before you upgrade.
- ADMIN_EMAIL and ADMIN_PASSWORD add an editor. Use an address that's yours, since its mail can reset the password. If no editor can sign in, a new address adds another.
- SMTP is the mail relay's HOST:PORT, and SMTP_LOGIN is user:password@HOST if it needs a login. MAIL_FROM is the sender's address, and SITE_URL is where a mail's links lead. Without mail the server starts, but nobody can join or be invited.
