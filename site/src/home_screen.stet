// The front page, where a new member chooses how to take part.
import ../../src/account
import ./layout { Shell }

view HomeScreen() at "/" in Shell {
  live me = await Server.account.me()

  <main class="flow">
    <h1>"Welcome, {@me.name}"</h1>
    <a class="button" href="/volunteer">"Become a volunteer"</a>
    <a class="button" href="/group">"Find help for a group"</a>
  </main>
}
