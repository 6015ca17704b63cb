// The directory, set in columns under its headings.
import text_search
import time
import ../../share/dates
import ../../share/hours
import ../../share/name_order
import ../../share/town
import ../../src/directory { Directory, Listing }
import ./appeal_dialog { AppealDialog }
import ./layout { Shell }
import ./request_dialog { RequestDialog }

view DirectoryScreen(
  edit date: time.Date? = none,
  edit search: Text = "",
) at "/directory" in Shell {
  live found = await Server.directory.search(@date)
  live shown = @found.listings.filter(listing => matches(listing, @search))
  live skills = Set.of(@shown.map(listing => listing.skill)).keys().sorted_by(name_order.sort_key)
  var wanted: Listing? = none
  var appealing_for: Text? = none

  <title>"Directory"</title>
  <main class="flow">
    <div class="masthead">
      <p class="kicker">"{town.name} Volunteer Center"</p>
      <h1>"Directory of Volunteers"</h1>
    </div>
    <Finder date={edit @date} search={edit @search} found={@found}/>
    <p class="summary" role="status">{@found.problem else summary(@shown.size, @date)}</p>
    <div class="directory">
      for skill in @skills {
        <section>
          <h2>{skill}</h2>
          if @found.may_appeal {
            <button
              class="link appeal"
              aria-label="Ask whoever's turn it is for {skill}"
              on.click={@appealing_for = skill}
            >
              "Ask whoever's turn it is"
            </button>
          }
          <ol>
            for listing in @shown if listing.skill == skill {
              <ListingRow listing={listing} on.request={@wanted = listing}/>
            }
          </ol>
        </section>
      }
    </div>
    if @shown.any(listing => listing.is_made_up) {
      <small class="muted">"† A made-up person from the sample town."</small>
    }
    if @wanted is some(wanted) {
      <RequestDialog listing={wanted} date={@date} on.close={@wanted = none}/>
    }
    if @appealing_for is some(heading) {
      <AppealDialog heading={heading} date={@date} on.close={@appealing_for = none}/>
    }
  </main>
}

fn matches(listing: Listing, search: Str) -> Bool {
  text: Text = "{listing.skill} {listing.name} {listing.description}"
  search.words().list().all(word => text_search.contains(text, word))
}

fn summary(count: Int, date: time.Date?) -> Text {
  when: Text = if date is some(day) { " for {dates.long(day)}" } else { "" }
  if count == 0 { return "No entries{when}. Try other words or another date." }
  "{count.with_noun("entry", "entries")}{when}. Under each heading, the least recently asked come first."
}

view Finder(edit date: time.Date?, edit search: Text, found: Directory) {
  <div class="finder" role="search">
    <label>
      "What do you need?"
      <input type="search" placeholder="A skill or a name" value={edit @search}/>
    </label>
    <label>
      "On what date?"
      <input type="date" min="{found.today}" max="{found.last_date}" value={edit @date}/>
    </label>
    <button class="ghost" disabled={@date is none} on.click={@date = none}>"Any date"</button>
  </div>
}

view ListingRow(listing: Listing, on.request) {
  <li>
    <div class="line">
      <h3>
        {listing.name}
        if listing.is_made_up { <sup>"†"</sup> }
      </h3>
      <span class="leader"></span>
      if listing.may_ask {
        <button
          class="link"
          aria-label="Request {listing.name} for {listing.skill}"
          on.click={on.request()}
        >
          "Request"
        </button>
      }
    </div>
    <p>{listing.description} " " <i>"{hours.travel_text(listing.travel)}."</i></p>
  </li>
}
