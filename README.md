# Borrow a Volunteer

A town's directory of volunteer skills. Each volunteer sets one private monthly allowance of hours, and it holds across every group that asks for them. Organizers search by date and make requests, by name or as an appeal to whoever's turn it is, and can move a job that they asked for by name. Volunteers answer them, block out rest days and confirm the time that they worked. The coordinator sees who is nearly spent, which skills rest on one person, and who could cover a cancellation or an appeal that's short.

SPEC.md is the brief, NOTES.md has the rules and the open questions, and REVIEWS.md has what reviews have found.

## Starting it

    ADMIN_EMAIL=you@example.com ADMIN_PASSWORD=a-long-password stet run --watch

Open http://127.0.0.1:8081, sign in, and press **Load the sample town**. To try it as a volunteer or an organizer, sign up as either on your account page, or create more accounts. Mail, including the code to join, is printed in the terminal. This needs Node 22.15 or later.

The server also starts with no settings, but then has no coordinator. The town's name and time zone are in share/town.stet, and the tests expect New York's.

## Cover is a guess

A request by name doesn't say which job it belongs to, or how many people that job needs. So the desk guesses which cancellation it covers, from its organizer, heading and times, by the rules in NOTES.md. The guess has these limits:

- **It can take separate work for cover.** An extra person, or a job at another place, counts if it has the same organizer and heading and takes in half of the canceled time. A replacement counts in full, though they may do only that half.
- **It misses** anyone who was asked before the cancellation and wasn't a spare replacement, anyone whom another organizer of the group asked, and a job that's moved onto the canceled time. The desk then goes on looking until someone presses "No cover needed".
- **Two replacements can count for the same cancellation,** if it's the nearest in time for both, while another one stays on the desk.
- **A spare is handed on only at the moment that a volunteer cancels a job that was asked for by name.** They don't step in when another cancellation's cover is declined or expires, or for an appeal. Until then both people stay asked, and it's for the organizer to withdraw one.

## What's proved and what's tested

`stet prove --thorough` checks the proofs, and `stet test --thorough --scripts` runs the tests.

The proofs trust Stet's store and sign-in, and say nothing of a call that panics. They take the code's word for what the town's clocks show, whether two names are the same group or heading, and who is a coordinator or made up. They start from an empty store. Of data that another release saved, only the monthly totals and the appeals' places are checked, as the server starts.

A *try* is one of the three times a day that an organizer may ask for one volunteer. An appeal's *line* is the people whom it may still ask. A job *fits* someone if it's not on a rest day, clashes with nothing of theirs, and is within the hours that they have left.

### Proved of every change that the server can make
These are in src/promises.stet and src/rules.stet.

**Hours**
- No new or moved request takes a volunteer over their allowance for its calendar month, counting all their bookings and the travel.
- A month's total is always what its bookings take, so canceling gives back exactly what was held.
- No new or moved request falls on a rest day, or overlaps a waiting or accepted booking of the same volunteer, counting the travel for both.
- A real volunteer is asked only while they're in the directory, and with the travel of one of their listed entries.

**Bookings and moves**
- A booking is never deleted, and one that has ended never comes back. Its volunteer, group, place and duty never change.
- Its date, times, travel and deadline change only in a move. The job then waits for a new answer, even if it was accepted, and records the time that it had just before.
- A real volunteer has 72 hours to answer, or 24 if an appeal's line asked them. That ends sooner if they would have to set out, but is always at least an hour.
- A waiting request can't expire before its deadline. From then on it can't be answered, moved or withdrawn.
- An accepted job can't be moved or canceled once it has begun, and its time can't be confirmed until it has ended.

**Appeals**
- An appeal never has more people waiting, accepted or done than it needs, counting cover. Its line asks nobody twice.
- Its requests are for its own job and times, and never move. They go only to real volunteers, or only to made-up ones.
- It keeps its job, and its number of people never goes up. Once it's canceled, it stays so and asks nobody.

**Who may do what**
- Only a coordinator approves an organizer. An organizer can't take that approval to another group, unless they're a coordinator too.
- A request is always in the name of an approved organizer. It's made by them, by their appeal's line or by a coordinator. Only that organizer moves it, and only while they're approved.
- Only its organizer or a coordinator makes an appeal, cancels it or lowers its number.
- Only the volunteer sets their limits, writes their entries, accepts a request or confirms their time. A coordinator does these for the sample town's people.
- Each request or move uses a try, and no try is given back. A repeat counts once. Cover that a coordinator asks for is left out, and so are the sample town's own bookings.

### Proved of the calls that the page makes

**Asking and answering**
- A request that fits is taken, if it's from an approved organizer with a try left, for someone else's entry that's still listed under the heading that was sent, within the dates allowed and with an hour's notice. A date of a repeat is left out only if it doesn't fit beside the others.
- A request is saved only under the heading that was sent with it, and with the place and duty that were sent. That the page sends the heading on the form is only tested.
- A volunteer or organizer who answers, cancels or confirms their own booking in time isn't refused, if they've seen it as it stands.
- An answer or a cancellation counts only for the date, times and travel that were sent with it. That the page sends the ones on the screen is only tested.
- Editing an application never approves anyone, even a coordinator.

**Moving**
- A move is taken if all of these are true, and not otherwise:
  - The job is the approved organizer's own, they've seen it as it stands, and they have a try left.
  - It's still waiting, or is accepted and hasn't begun. It isn't an appeal's, or cover that hasn't been accepted since it became cover.
  - Its volunteer is still listed under its heading.
  - The new time is different, and is one that a request could have.
  - It fits, leaving out the job's own hours and time.
- The job then has the date and times that were asked for, a new deadline, and the travel that the entry now gives. It holds hours for its new time only, and no other booking changes.
- A move that's refused leaves every booking and everyone's hours as they were. It can only use up a try.

**An appeal's line**
- The line asks someone whom the job fits, and never ahead of another in line whom it fits and who was last asked longer ago. It gives up only if the job fits nobody in line. That each request records when its volunteer was asked is only tested. src/line_specs.stet says who is in line.
- Everyone whom the line asks or passes over uses a try. Whom it asks depends on whether the job fits those people, and on nothing else about anyone's allowance, rest days or monthly total.

**Privacy**, from an organizer who isn't a coordinator
- An organizer's list has only their own requests, and never the time worked.
- A job in that list has its volunteer's contact details while it's accepted or done and the organizer is approved, until the end of the seventh day after its date. It never has them otherwise, and never has anyone else's.
- Apart from those details and the search by date, nothing that an organizer can look up depends on someone else's allowance, rest days, monthly totals or contact details. src/privacy.stet lists the queries by hand, and test/privacy_list.sh fails if one is missing.
- The search by date shows who is free for an hour, and not why the others aren't. It lists all of a volunteer's entries in the directory, or none.
- The reply to a request only says which dates were taken, and the reply to a move only says yes or no. No error from a request, a move or an appeal depends on anyone's limits or other bookings.
- A heading is suggested only if it's a usual one or is in the directory.
- A volunteer's limits and contact details open only for them or a coordinator. The compiler checks that the only other code to read them is the store's rules, the test of whether a job fits, and the contact details above. That doesn't cover the address that they sign in with, which is saved separately.

**Organizers are never shown an allowance, but one who keeps asking could work it out.** That limit is accepted, and volunteers are told of it wherever they set their allowance. No reply gives a reason, but the dates that three repeats take add up to the hours that were left, as src/tries.tests shows. Single requests and moves, with searches between them, can measure a small allowance too. An appeal names nobody that it passed over, but comparing it with the directory's order shows who they were, at the cost of a try each. The directory's order and its search by date may also hint at why someone is unavailable, as when they're missing every Sunday.

### Only tested
- That a new request or appeal is saved with its organizer's group, and an appeal with the heading, place, duty, date, times and number of people that they gave.
- That a request which is refused for its heading uses no try.
- That another group's bookings change nothing in an organizer's other queries, and that their other mutations give away no secret. src/privacy.tests plays these in two worlds. It doesn't compare timing or mail, and doesn't reach `entries.update` or `reset.set_password`.
- That a booking stays in its organizer's list, with the volunteer's name, once its contact details have lapsed.
- That the deadline which a page shows is the minute in which the request expires.
- That an organizer's mail has nothing private. src/notices.tests checks its whole text.
- That each person's mail goes in order, and holds up nobody else's, while the relay fails and the server restarts.
- That a second tap or click on one spot decides nothing else for a second, which is tried in Chromium.
- The town's clock, which is compared with one worked by hand, and the limit of 180 days.
- That nobody is asked to set out while on the way home from a job whose time they've confirmed.
- That the job which expires requests runs, and so gives their hours back.
- Which names are the same group or heading, and that respelling a group leaves its organizer's standing as it was.
- Which skills rest on one person or on nobody, which is compared with a model.
- Which canceled jobs need cover, which is compared with a model, and who could cover them.
- That a spare replacement covers the next cancellation. src/cover_model.tests counts heads after random runs of requests, answers and cancellations. That nobody covers two at once is checked on every change.
- When an appeal's line is tried, and for how many places: as it's made, and as someone declines, expires or cancels, but not for a place that's short, withdrawn or dismissed. That, the order of people whose turns tie, and the figures in the organizer's list are compared with a model in src/line_model.tests.
- That canceling an appeal, or suspending its organizer, withdraws everyone. Which cancellations an appeal takes over, whether it uses real or made-up people, and its limits on dates and times.
- That a volunteer sees an appeal's request as an ordinary one.
- That a move counts for the directory's order, which requests have "Move", which are recorded as cover, and that moving cover doesn't put its cancellation back on the desk. src/moves.tests also compares runs of moves and answers with a model.
- How far apart a repeat's dates are, the directory's order, the diary's figures, the coordinator's lists, mail, and every screen.

## Reading the code

- src/ is the server. Start with promises.stet, state.stet and rules.stet, then ledger.stet, which holds and returns hours, line.stet, which finds whose turn it is, and access.stet, which says who may see and do what. routes.stet lists the files that the page calls.
- site/src/ is the page, with a file for each screen. share/ is what both sides use.
- The page uses Stet's look, data tables, dialogs, toasts, tabs, menus, combobox and icons. The directory isn't a data table, since it's set like a printed page and sorting it would undo "least recently asked first". Bookings and the desk's short lists aren't either, since their rows are prose and buttons. There are no tooltips, since hints are printed where a phone can show them. Stet has no calendar or meter, so those are our own.

Anyone can join, with a code that's mailed to them. Coordinators invite and disable members. Admins also give roles, and can demote or disable each other.

## Putting it online
Stet's pages are experimental, and `stet doc KNOWN.pages` lists their known bugs.

For a hosting service, run `stet release --verify --target x86_64-linux-gnu` and then `stet deploy docker`, which adds a Dockerfile and out/backup. Ship everything in out/, and give it these settings. `stet doc DEPLOY BACKUPS` has the rest.
- HOST=0.0.0.0 serves other machines, and PORT is 8080 by default. HOSTS lists the names that people call it by, separated by commas, such as notes.example.com or a router's nas.lan or nas.fritz.box. The server refuses any other, apart from an address or a local name such as localhost.
- STET_BEHIND_PROXY=https says that a proxy in front of it handles TLS. With no proxy, as on a local network, set it to `none`. Passwords and cookies then travel unencrypted.
- DATA is the folder that it saves in, which has to be on a disk that lasts. After the first start, set DATA_THERE=1, so that it won't start empty if that disk is missing. Back it up with `out/backup --from FOLDER --to NEW_FOLDER`, and never with cp.
- ADMIN_EMAIL and ADMIN_PASSWORD add an admin. Use an address that's yours, since its mail can reset the password. If no admin can sign in, a new address adds another.
- SMTP is the mail relay's HOST:PORT, and SMTP_LOGIN is user:password@HOST if it needs a login. MAIL_FROM is the sender's address, and SITE_URL is where a mail's links lead.
