// The frame around the authors' screens.
import drafts
import router
import /src/account
import ../shell { Shell }

pub view Studio(children: view()) in Shell {
  live me = await Server.account.me()

  task live { await Server.follow_changes() }

  <main class="flow studio">
    <nav aria-label="Studio">
      <Section name="" href="/studio">"Waiting"</Section>
      <Section name="scenes" href="/studio/scenes">"Scenes"</Section>
      <Section name="facts" href="/studio/facts">"Facts"</Section>
      <Section name="rehearsal" href="/studio/rehearsal">"Rehearsal"</Section>
      if @me.is_editor {
        <Section name="serial" href="/studio/serial">"Title page"</Section>
      }
    </nav>
    <drafts.UnsavedDrafts/>
    children()
  </main>
}

view Section(name: Str, children: view(), ...a) {
  <a aria-current={if (router.segments().get(1) else "") == name { "page" }} ...>
    children()
  </a>
}
