// The people in a scene: their accounts, and what they've signed up as.
import calls { Edit, Seen }
import server/scenarios { Reply, TestClient, anonymous, as_user, checkpoint }
import ../../share/hours { Travel }
import ../../share/joining { anyone_may_join }
import ../account
import ../entries
import ../entry { Offer, Skill }
import ../organizer { Application, GroupName, Standing }
import ../organizers { Applicant }
import ../people
import ../reset
import ../roles { Role }
import ../terms { Terms }
import ../volunteer { Allowance }
import ./mailboxes { mailed_code }

// `Server.FILE.NAME(…)` makes the call that the page would. A client's `send` sends it and returns
// the result, or fails as it would on the page. `post_call` returns the whole reply.
pub fn joined(name: Str) -> TestClient {
  if not anyone_may_join { return invited(name).0 }
  since = checkpoint()
  _ = post_join(name, none)
  as_user(name).with_login(post_join(name, mailed_code(name, since)))
}

pub fn post_join(name: Str, code: Text?) -> Reply {
  anonymous().post_call(Server.account.join(name, "{name}@example.com", "a-password", code))
}

// The settings in `play` add an admin, who is `signed_in("admin")`.
pub fn signed_in(name: Str) -> TestClient {
  signing_in = Server.account.sign_in("{name}@example.com", "a-password")
  as_user(name).with_login(anonymous().post_call(signing_in))
}

// Returns someone whom the admin has invited, and their account's id.
pub fn invited(name: Str, role: Role = :member) -> (TestClient, Text) {
  (admin, since) = (signed_in("admin"), checkpoint())
  admin.send(Server.people.invite(name, "{name}@example.com", role))
  anonymous().send(Server.reset.set_password(mailed_code(name, since), "a-password"))
  (signed_in(name), id_of(admin, name))
}

pub fn id_of(staff: TestClient, name: Str) -> Text {
  everyone = staff.send(Server.people.list())
  copy (everyone.first_where(it => it.email == "{name}@example.com") else panic("not listed")).id
}

pub fn set_disabled(name: Str, is_disabled: Bool) {
  admin = signed_in("admin")
  admin.send(Server.people.set_disabled(id_of(admin, name), is_disabled))
}

// ## Volunteers

pub fn volunteer(name: Str, hours: Allowance = 10) -> TestClient {
  client = joined(name)
  client.send(Server.terms.sign_up(Terms { allowance: hours, phone: "555-0100" }))
  client
}

// Fails unless it's saved. A test of two worlds needs the reply.
pub fn change_terms(client: TestClient, wanted: Terms) -> Reply {
  saved = client.send(Server.terms.mine()) else panic("they haven't signed up")
  reply = client.post_call(Server.terms.update(Edit.of(saved, wanted)))
  expect reply.status() == 200
  reply
}

// Adds an entry, and returns its id.
pub fn offers(client: TestClient, skill: Skill, travel: Travel = 15) -> Text {
  client.send(Server.entries.add(Offer { skill, description: "Glad to help.", travel }))
}

// `van` is the id of their entry under "Van driving".
pub data Driver { client: TestClient, van: Text }

pub fn van_driver(name: Str, hours: Allowance = 20, travel: Travel = 30) -> Driver {
  client = volunteer(name, hours)
  Driver { client, van: offers(client, "Van driving", travel) }
}

pub fn change_offer(who: Driver, change: fn(Offer) -> Offer) {
  saved = who.client.send(Server.entries.mine())[0].offer
  _ = who.client.send(Server.entries.update(who.van, Edit.of(saved, change(saved))))
}

// ## Organizers

pub fn approved_organizer(name: Str, group: GroupName = "Food Bank") -> TestClient {
  client = joined(name)
  client.send(Server.organizers.apply(Application { group, phone: "555-0199" }))
  set_standing(client, :approved)
  client
}

pub fn set_standing(client: TestClient, standing: Standing) {
  signed_in("admin").send(Server.organizers.decide(Seen.of(own_application(client)), standing))
}

pub fn own_application(client: TestClient) -> Applicant {
  client.send(Server.organizers.mine()) else panic("they haven't applied")
}

pub fn change_details(client: TestClient, group: GroupName) {
  change = Edit.of(own_application(client).application, Application { group, phone: "555-0111" })
  _ = client.send(Server.organizers.update(change))
}
