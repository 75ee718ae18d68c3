// What a visitor sees: the serial's cover, and the form to sign in or join.
import /src/serial
import ./cover { Cover }
import ./prose { Prose }
import ./sign_in { SignInForm }

pub view Welcome() {
  live title_page = Server.serial.title_page()

  <main class="welcome">
    <Cover title={@title_page?.title else ""}>
      <Prose text={@title_page?.introduction else ""}/>
    </Cover>
    <SignInForm/>
  </main>
}
