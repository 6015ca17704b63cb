// The coordinator's list of accounts. For anyone else the query is refused, and they get the error
// page.
import ../../src/account
import ../../src/organizers
import ../../src/people
import ../../src/roles { Role }
import ./accounts_table { AccountsTable }
import ./layout { Field, Shell }
import ./organizer_list { OrganizerList }

view PeopleScreen() at "/people" in Shell {
  live everyone = await Server.people.list()
  live applicants = await Server.organizers.list()
  live me = await Server.account.me()

  <title>"People"</title>
  <main class="flow">
    <h1>"People"</h1>
    <div class="with-aside">
      <div class="sections">
        <section class="stack">
          <h2>"Accounts"</h2><AccountsTable everyone={@everyone} is_admin={@me.is_admin}/>
        </section>
        <section>
          <h2>"Organizers"</h2>
          if @applicants.is_empty() {
            <p class="all-clear">"Nobody has applied to organize for a group yet."</p>
          }
          <OrganizerList applicants={@applicants}/>
        </section>
      </div>
      <InviteForm is_admin={@me.is_admin}/>
    </div>
  </main>
}

view InviteForm(is_admin: Bool) {
  <form
    class="card"
    on.submit={
      await Server.people.invite(form)
      form.reset()
    }
  >
    <h2>"Invite someone"</h2>
    <Field label="Their name" name="name" required autocomplete="off"/>
    <Field label="Their email" name="email" type="email" required autocomplete="off"/>
    <label>
      "Their role"
      <select name="role">
        for role in Role.all.filter(it => is_admin or it is :member) key role {
          <option value={role}>{role.name}</option>
        }
      </select>
    </label>
    if is_admin {
      <p class="muted">"An admin can demote or disable any other admin, including you."</p>
    }
    <button class="primary">"Invite"</button>
  </form>
}
