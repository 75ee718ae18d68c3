# Looseleaf

A serial that a fiction collective writes as loose scenes, and that each reader gets in an order of her own. A scene says which facts must or must not hold, and its choices change those facts. After each choice, a reader gets the earliest published scene that fits her story and that she hasn't read.

- **Readers** choose their way through, and their pages build into a book that they can print or download. When no scene fits, they keep their place, and can ask for an email when one does.
- **Authors** have a studio. It shows the situations where readers are waiting, and how many of them a scene would reach as it's being written. They can also see where each fact is used, compare a scene's versions, and rehearse the world with or without its drafts.
- **Editors** also name the serial, and give out roles. Any editor can demote or disable another.

[NOTES.md](NOTES.md) has the rules, and the questions that the brief left open.

## Starting it

    ADMIN_EMAIL=you@example.com ADMIN_PASSWORD=a-long-password stet run --watch

Open http://127.0.0.1:8081 and sign in with those, which makes you the first editor. Under Studio, then Scenes, you can load a sample world. Anyone else can join as a reader, with a code that's mailed to them, and `stet run` prints that mail. It needs Node 22.15 or later, and so do the tests:

    stet prove --thorough
    stet test --thorough --scripts

## What's proved

These are proved for every change that the server can save, and are also checked each time that it saves one. The proofs trust Stet's store.

- A reader is only given a published scene that she hasn't read and whose conditions her story meets. No such scene is passed over for one that was published later.
- A choice never leaves her waiting while there's such a scene.
- A page is never removed from her story or pointed at other words, and the version that it points to never changes.
- A choice that has been made is never changed or made again, and her facts change only as her choices say.
- Nobody but its reader changes a story.
- A published scene has a choice, and keeps its place in the order for good.
- Only authors and editors write facts and scenes, and only its author or an editor changes a scene's conditions or status, or which version is its latest.

It's also proved that the function which turns a page gives her one whenever a scene fits, and that the test for "waiting" is true just when she has chosen and no scene fits. The compiler checks that only four functions in src/access.stet, and the rules, can open a story.

## What's only tested

- That a fair call succeeds, that the choice which is saved is the one that she picked, and that her book shows the saved pages.
- Privacy: that no reply tells one reader about another's story, tells an author which reader is where, or gives a reader a secret fact or the result of a choice that she didn't make.
- All that the screens show, including the situations and every count in the studio.
- Emails, accounts and roles, edits that clash, lost replies, crashes and restarts.
- That only an editor changes the title page, and that a fact in use isn't deleted. Both are checked at each save too.

Everything is held in memory, and the studio goes through every story to make its counts. With 600 scenes and 200 readers of nearly 600 pages each, measured once by hand, the server used about 100 MB and its slowest query took about 80 ms.

## Finding your way

- src/story.stet picks the next scene and applies a choice. src/scene.stet says what a scene is.
- src/state.stet is what's saved, and src/rules.stet and src/story_rules.stet are what every change has to obey. src/access.stet says who may see and do what.
- The other files in src/ export what the screens call. The .tests file beside each tries it, mostly through the page.
- site/src/ has the readers' screens, and site/src/studio/ the authors'.

The page uses Stet's look, tables, diff view, dialogs, menus, toasts and combobox. Three parts that might have fitted were left out. The studio's sections are links and not `tabs`, since each has an address. Choices have no `shortcuts`, since a stray key shouldn't make one that can't be undone. And there are no `tooltips`, so that hints can be read on a phone.

## Putting it online
Stet's pages are experimental.

For a hosting service, run `stet release --verify --target x86_64-linux-gnu` and then `stet deploy docker`, which adds a Dockerfile and out/backup. Ship everything in out/, and give it these settings. `stet doc DEPLOY BACKUPS` has the rest.
- HOST=0.0.0.0 serves other machines, and PORT is 8080 by default. HOSTS lists the names that people call it by, separated by commas, such as notes.example.com or a router's nas.lan or nas.fritz.box. The server refuses any other, apart from an address or a local name such as localhost.
- STET_BEHIND_PROXY=https says that a proxy in front of it handles TLS. With no proxy, as on a local network, set it to `none`. Passwords and cookies then travel unencrypted.
- DATA is the folder that it saves in, which has to be on a disk that lasts. After the first start, set DATA_THERE=1, so that it won't start empty if that disk is missing. Back it up with `out/backup --from FOLDER --to NEW_FOLDER`, and never with cp.
- ADMIN_EMAIL and ADMIN_PASSWORD add an editor. Use an address that's yours, since its mail can reset the password. If no editor can sign in, a new address adds another.
- SMTP is the mail relay's HOST:PORT, and SMTP_LOGIN is user:password@HOST if it needs a login. MAIL_FROM is the sender's address, and SITE_URL is where a mail's links lead. Without mail the server starts, but nobody can join or be invited.
