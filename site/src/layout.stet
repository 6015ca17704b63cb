// What the screens share.
import icons { Icon }
import router
import widgets/dialog
import widgets/toasts
import ../../share/town
import ../../src/account { Me }
import ./presses
import ./sign_in { SignInAgain }

// Goes around every screen.
pub view Layout(children: view()) {
  <title>"Borrow a Volunteer"</title>
  if Server.session_ended { <SignInAgain/> }

  // An invisible screen keeps its typing and its scroll position.
  <div class.signed-out={Server.session_ended} on.pointerdown={presses.note(event)}>children()</div>

  // The last title wins, and the screen's may be private.
  if Server.session_ended { <title>"Sign in again"</title> }
}

// Goes around the screens that a visitor sees, like the title page of a book.
pub view VisitorLayout(children: view()) in Layout { <TitlePage>children()</TitlePage> }

pub view TitlePage(children: view()) {
  <div class="title-page">
    <header>
      <p class="kicker">"{town.name} Volunteer Center"</p>
      <p class="book-title">"Borrow a Volunteer"</p>
      <p class="blurb">
        "A directory of neighbors who will drive a van, interpret or check the accounts. Each sets one private limit on their hours, and it holds across every group in town."
      </p>
    </header>
    <main class="stack">children()</main>
  </div>
}

// Goes around the screens that need an account.
pub view Shell(children: view()) in Layout {
  live me = await Server.account.me()

  task live { await Server.follow_changes() }

  <div class="shell">
    <header>
      <a class="brand" href="/"><Icon name={icons.book_open}/>"Borrow a Volunteer"</a>
      <Navigation me={@me}/>
      <div class="row account-links">
        <a class="button ghost" href="/account" aria-label="Your account">
          <Icon name={icons.circle_user}/>
          <span class="wide-only">{@me.name}</span>
        </a>
        <button class="ghost" on.click={Server.sign_out("/")}>"Sign out"</button>
      </div>
    </header>
    children()
  </div>
  <dialog.ConfirmDialog/>
  <toasts.ToastList/>
}

view Navigation(me: Me) {
  <nav>
    if me.is_coordinator {
      <NavLink to="desk"><Icon name={icons.lamp_desk}/>"Desk"</NavLink>
    }
    if me.is_volunteer {
      <NavLink to="diary"><Icon name={icons.calendar_days}/>"Diary"</NavLink>
      <NavLink to="entries"><Icon name={icons.pen_line}/>"Entries"</NavLink>
    }
    if me.is_organizer or me.is_coordinator {
      <NavLink to="directory"><Icon name={icons.book_open}/>"Directory"</NavLink>
    }
    if me.is_organizer or me.has_requests {
      <NavLink to="requests"><Icon name={icons.send}/>"Requests"</NavLink>
    }
    if me.is_coordinator {
      <NavLink to="people"><Icon name={icons.users}/>"People"</NavLink>
    }
  </nav>
}

view NavLink(to: Str, children: view()) {
  <a href="/{to}" aria-current={if router.segments().first() == to { "page" }}>
    children()
  </a>
}

// An input and its label. If what's typed is refused, Stet puts the reason after the label, inside
// the div.
pub view Field(label: Str, hint: Str = "", ...input) {
  <div>
    <label>{label} <input .../></label>
    if not hint.is_empty() { <small class="hint">{hint}</small> }
  </div>
}
