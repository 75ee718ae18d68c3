// The frame around the screens that need an account.
import avatar { Avatar }
import icons { Icon }
import router
import widgets/menus
import ../../src/account
import ./layout { Layout }

pub view Shell(children: view()) in Layout {
  live me = await Server.account.me()
  live section = router.segments().first() else ""

  <div class="shell">
    <header>
      <a class="brand" href="/"><Icon name={icons.feather}/>"Looseleaf"</a>
      <nav aria-label="Main">
        <a href="/" aria-current={if @section is "" | "read" { "page" }}>
          <Icon name={icons.bookmark}/>"Read"
        </a>
        <a href="/book" aria-current={if @section == "book" { "page" }}>
          <Icon name={icons.book_open}/>"Your book"
        </a>
        if @me.is_author {
          <a href="/studio" aria-current={if @section == "studio" { "page" }}>
            <Icon name={icons.pen_line}/>
            "Studio"
          </a>
        }
        if @me.is_editor {
          <a href="/people" aria-current={if @section == "people" { "page" }}>
            <Icon name={icons.users}/>
            "People"
          </a>
        }
      </nav>
      <AccountMenu name={@me.name}/>
    </header>
    children()
  </div>
}

view AccountMenu(name: Str) {
  <div class="row">
    <menus.Menu class="ghost" aria-label="Your account">
      view label() {
        <Avatar name={name}/>
        <span class="wide-only name">{name}</span>
      }
      <menus.MenuLink href="/account">"Account settings"</menus.MenuLink>
      <menus.MenuItem on.click={Server.sign_out("/")}>"Sign out"</menus.MenuItem>
    </menus.Menu>
  </div>
}
