// The front page. It sends each person on to their usual screen, and a new member chooses how to
// take part.
import router
import ../../src/account { Me }
import ./layout { Shell }

view HomeScreen() at "/" in Shell {
  live me = await Server.account.me()

  task go_on {
    restart on @me

    if @me.is_coordinator {
      router.replace("/desk")
    } else if @me.is_volunteer {
      router.replace("/diary")
    } else if @me.is_organizer {
      router.replace("/directory")
    }
  }

  <main class="flow reading">
    if not (@me.is_coordinator or @me.is_volunteer or @me.is_organizer) {
      <hgroup>
        <h1>"Welcome, {@me.name}"</h1><p>"How would you like to take part? You can do both."</p>
      </hgroup>
      <WaysIn me={@me}/>
    }
  </main>
}

pub view WaysIn(me: Me) {
  <div class="ways-in">
    <div class="card">
      <h2>"Lend a skill"</h2>
      <p class="prose">
        "List what you can do, and set one private limit on your hours. It holds however many groups ask."
      </p>
      <a class="button" href="/volunteer">
        if me.is_volunteer { "Your allowance and phone" } else { "Become a volunteer" }
      </a>
    </div>
    <div class="card">
      <h2>"Borrow one"</h2>
      <p class="prose">
        "Search the directory by date, and ask a neighbor who has the time to spare."
      </p>
      <a class="button" href="/group">
        if me.is_organizer { "Your group's details" } else { "Find help for a group" }
      </a>
    </div>
  </div>
}
