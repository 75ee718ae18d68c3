# Notes

## Open questions about the spec
- **Should "Write her scene", at the end of a rehearsal, rule out facts as "Write their scene" does?** We took it that it should, since its scene could contradict a reader in just the same way. The alternative is that it fills in only "Must be true".

## Rules that must always hold

### Reading
1. A reader never gets a scene whose conditions her story fails.
2. She gets the earliest published of the scenes that fit her story and that she hasn't read.
3. She never gets a scene twice, and never gets a draft or a withdrawn scene.
4. With no scene available she keeps her place. As soon as one is, she can go on.
5. A page that she has been given never changes or disappears, whatever an author does. That covers its words, its choices and what they do.
6. Each choice is made only once, and is never taken back. She can't pass a page without making its choice.
7. The facts of her story change only by her own choices, and just as those choices say.
8. She's never given a page that has no choice to make.

### Writing
9. A scene's place in the order of publication never changes, no two scenes share one, and a scene that's published later comes after it.
10. A scene that has ever been published can be withdrawn, but not deleted.
11. No save overwrites another person's without asking, and nobody publishes or deletes a scene that has changed since they saw it.

### Who may see and do what
12. A **visitor** sees only the serial's title and introduction, and can join as a reader.
13. A **reader** sees and adds to her own book, and nobody else does, not even an editor. She can't see scenes that she hasn't reached, what a choice would do before she makes it, or facts that are marked secret.
14. An **author** can read as any reader does. Authors also see every scene and fact, including each other's drafts, and the situations where readers wait. They write scenes, add, edit and delete facts, and change only their own scenes.
15. An **editor** can do all that an author can, to anyone's scene. Only editors name the serial, see who has an account, invite people and give roles.
16. Authors and editors never learn who is waiting: nothing that they're sent says which reader is where. They see situations and counts, from which they may still guess in a very small audience.

### The waiting board
17. Every waiting reader is counted in exactly one situation, on exactly one page.
18. When "Write their scene" leaves nothing out, the conditions that it fills in fit those readers, and no reader whose facts then differ from theirs.

## Other rules that a user would notice
- Every fact is false when a story begins.
- For now, stories have no endings and can't be begun again. A reader has one book, and every published scene offers a choice.
- A scene that's edited, or withdrawn and brought back, keeps the place that it got when it was first published. Nobody who has read it gets it again.
- A waiting reader's next page is fixed when she turns to it, and not when a scene is published. So she gets any edit that its author has made meanwhile.
- A secret fact may decide her next scene, so she can sometimes guess one from her next page, or from having to wait.
- A scene can't both need and rule out a fact, and a choice can't make one both true and false.
- A reader's page is fixed from the moment that she's given it, even if she hasn't chosen yet and its scene is then withdrawn.
- A choice may have a short passage of its own, which she reads only if she makes it.
- Any author may reword a fact, or change whether it's secret, and there's no history of that. It changes the list beside a reader's page at once. That list isn't part of her book.
- No two facts may differ only in capitals, or in the kind or number of spaces between their words. If an earlier release saved such a pair, neither can be edited without rewording it. A fact can be deleted only if no scene tests it and no version of a scene changes it.
- A scene can't be saved while a fact that was added from its form is still on its way to the server.
- One press empties a scene's "Must not be true", whether the scene is new or being edited.
- A draft needs only a title. A published scene needs text and from one to six choices, and an edit to it takes effect as soon as it's saved.
- A pair of single asterisks around some words makes italics. Any others are shown as they were typed, apart from a line of just three, which is a break.
- A scene's text may have 20,000 characters. Each list of facts that it tests or changes may have 50.
- A scene carries the name that its author had when its text or choices were last saved, even if an editor saved them.
- Waiting readers are in the same situation if the same facts hold for them. A reader stops being listed once a scene fits, even before she has turned to it.
- The board has ten situations to a page: the most crowded first, and among equals the one that has waited longest. Its totals and "Common ground" cover every page. An author whose page no longer exists sees the last one.
- A situation names three fitting drafts at most: those that test the most facts, and among equals the most recently added. "and N more" opens the rest, in the same order.
- "Write their scene" needs the facts that hold for those readers, or the 50 most recently added of them.
- It rules out each other fact, secret or not, that holds in some reader's story or is made true by a choice of a published scene, as that scene now stands. Of more than 50, it takes those that hold in the most stories, and among equals the most recently added.
- If either list was cut, the form says how many facts were left out of the two together. It's the same form after a reload, even if those readers have moved on.
- "Write her scene", in a rehearsal, does the same, but of more than 50 facts that hold it needs those that came to hold last. A link under "Common ground" needs its one fact, and rules out none.
- The studio counts everyone who has begun to read, including authors and disabled accounts. A rehearsal isn't counted.
- A reader who has asked for emails gets one each time that her wait ends, with no daily limit. If the scene is withdrawn before she comes back, she's waiting again, and gets another when that ends.
- A long word in a title, a choice, a name or a fact wraps. Only one's own name in the top bar is cut short instead.
- The sample can only be loaded while there are no scenes and no facts. If the serial has no title yet, it gets the sample's, and the sample's introduction too unless an editor has written one.
