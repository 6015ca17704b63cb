# Borrow a Volunteer

A town's directory of volunteer skills. Each volunteer sets one private monthly allowance of hours, and it holds across every group that asks for them. Organizers search by date and make requests, by name or as an appeal to whoever's turn it is, and can move a job that they asked for by name. Volunteers answer them, block out rest days and confirm the time that they worked. The coordinator sees who is nearly spent, which skills rest on one person, and who could cover a cancellation or an appeal that's short.

SPEC.md is the brief, and NOTES.md has the rules and the open questions.

## Starting it

    ADMIN_EMAIL=you@example.com ADMIN_PASSWORD=a-long-password stet run --watch

Open http://127.0.0.1:8081, sign in, and press **Load the sample town**. To try it as a volunteer or an organizer, sign up as either on your account page, or create more accounts. Mail, including the code to join, is printed in the terminal. This needs Node 22.15 or later.

The server also starts with no settings, but then has no coordinator. The town's name and time zone are in share/town.stet, and the tests expect New York's.

## What's proved and what's tested

`stet prove --thorough` checks the proofs, and `stet test --thorough --scripts` runs the tests. The proofs trust Stet's store and sign-in, and say nothing of a call that panics.

### Proved of every change that the server can make
src/promises.stet states these from the saved fields, and shares no helper with the code but the town's clock.
- No new or moved request takes a volunteer over their allowance for its calendar month, counting all their bookings and the travel. A month's saved total stays equal to what its bookings take, so canceling gives back exactly what was held.
- A request for a real volunteer is made or moved only while they have an entry in the directory, and has the travel of one of their listed entries.
- No new or moved request falls on a rest day, or shares a minute with a pending or accepted booking of the same volunteer, counting the travel for both.
- A booking is never deleted, and one that has ended never comes back. Its volunteer, group, place and duty never change. Its date, times, travel and deadline change only in a move, which leaves it waiting for an answer and records the time that it had just before. An appeal's requests never move.
- No change both gives a job another time and leaves it accepted or done.
- A new or moved request for a real volunteer has at least an hour to run. Its deadline is after 72 hours, or 24 if it came down an appeal's line, or when they would set out if that's sooner. It can't expire before then, or be answered, moved or withdrawn from then on.
- An accepted job can't be moved or canceled once it has begun, and its time can't be confirmed until it has ended.
- Each request or move uses one of its organizer's three tries a day at that volunteer, and no try is given back. This leaves out what a coordinator moves, or asks for by name or as cover. A request that comes down a line always uses one, even with nobody signed in.
- An appeal never has more people waiting, accepted or done than it needs, counting cover. Its line asks nobody twice.
- An appeal's requests are for its own job and times, and only for real volunteers or only for made-up ones. None is made once it's canceled. All the promises above hold for them too.
- Nobody becomes approved except by a coordinator's change, however a group's name is respelled.
- A volunteer's limits and contact details are never saved with someone else as their owner.

src/rules.stet states these. It shares the coordinator's rank with the code, and the tests of who is made up and of whether two names are the same.
- A request is in the name of an approved organizer, and only a coordinator approves one. An organizer who isn't a coordinator can't take an approval with them to another group.
- A request is made by its organizer, by a coordinator, or by the line of that organizer's appeal. Only its organizer moves it, and only while they're approved. An appeal keeps its job, never needs more, and stays canceled. Only its organizer or a coordinator makes it, cancels it or lowers its number.
- Only the volunteer sets their limits, writes their entries, accepts a request or confirms their time. A coordinator does these for the sample town's people.

Those three, and the promises on allowances, rest days, clashes, a booking's terms and an appeal's number of people, are also checked as each change is saved. The proofs start from an empty store. Of data that another release saved, only the monthly totals and the appeals' places are checked, as the server starts.

### Proved of the calls that the page makes
- A request that fits is taken. If an approved organizer with a try left asks for someone else's listed entry, within the dates allowed and with an hour's notice, a date is left out only for a rest day, a clash or a lack of hours. The request's other dates count toward those hours.
- A volunteer or organizer who answers, cancels or confirms their own booking in time, and has seen it as it stands, isn't refused.
- An answer or a cancellation is taken only if the date, times and travel that came with it are the job's. That the page sends those which the person was looking at is only tested.
- A move that's refused changes nothing that's saved in the app's tables but the organizer's tries. One that's taken changes no other booking. The job gets the date and times that were asked for, a new deadline, and the travel of its volunteer's listed entry under its heading. In every month, it then holds hours for its new time only.
- A move gets an answer just if it's the approved organizer's own waiting or accepted job, seen as it stands and in time, they have a try left, its volunteer is listed under its heading, and the new time is another that a request could have. It can't be an appeal's, or one that's recorded as cover and has never been accepted. The answer uses a try, even a coordinator's, and is no only for a rest day, a clash or a lack of hours, leaving out the job's own. Its errors depend on nobody's limits or other bookings. These claims share the test of whether two headings are the same with the code.
- Each time an appeal's line is tried for a place, it asks someone in line whom the job fits, and nobody ahead of one who was asked longer ago and whom it also fits. It gives up only if the job fits nobody in line. src/line_specs.stet says who is in line, and shares the test of whether two headings are the same with the code.
- Everyone whom the line reaches uses a try. Nobody else's allowance, rest days or monthly total changes whom it reaches or asks, and of those it reaches, all that matters is whether the job fits. Whether an appeal is refused, and in what words, depends on nobody's limits or bookings.
- Editing an application never approves anyone, even a coordinator.
- An organizer's list has only their own requests, and never the time worked. One has contact details only while it's accepted or done, the organizer is still approved, and the seventh day after its date hasn't ended. It has them for all of that time, and they're those of its own volunteer. Once all of a volunteer's jobs for that organizer are past that day, their details change nothing in the list.
- Someone else's allowance, rest days, saved monthly totals and contact details change no reply or refusal from the queries that an organizer can call, apart from those contact details and the search by date. src/privacy.stet lists the queries by hand, and test/privacy_list.sh fails if one is missing.
- The search by date lists all of a volunteer's listed entries or none, and is the same for any limits and bookings that leave the same people free for an hour. The reply to a request only says which of its dates were taken, and its errors don't depend on anyone's limits or bookings.
- A heading is suggested only if it's a usual one or is in the directory.
- `access.confidential` opens a volunteer's limits and contact details only for them or a coordinator. The compiler checks that nothing else opens those rows, apart from the rules, `access.volunteer_contact` and `ledger.is_free`. That doesn't cover the copy of an email address that its owner signs in with.

**Organizers are never shown an allowance, but one who keeps asking could work it out.** That limit is accepted, and volunteers are told of it wherever they set their allowance. No reply gives a reason, but the dates that three repeats take add up to the hours that were left, as src/tries.tests shows. Single requests and moves, with searches between them, can measure a small allowance too. An appeal names nobody that it passed over, but comparing it with the directory's order shows who they were, at the cost of a try each. The directory's order and its search by date may also hint at why someone is unavailable, as when they're missing every Sunday.

### Only tested
- That another group's bookings change nothing in an organizer's other queries, and that their other mutations give away no secret. src/privacy.tests plays these in two worlds. It doesn't compare timing or mail, and doesn't reach `entries.update` or `reset.set_password`.
- That a booking stays in its organizer's list, with the volunteer's name, once its contact details have lapsed.
- That the deadline which a page shows is the minute in which the request expires.
- That an organizer's mail has nothing private. src/notices.tests checks its whole text.
- The town's clock, which is compared with one worked by hand, and the limit of 180 days.
- That nobody is asked to set out while on the way home from a job whose time they've confirmed.
- That the job which expires requests runs, and so gives their hours back.
- Which names are the same group or heading, and that respelling a group leaves its organizer's standing as it was.
- Which skills rest on one person or on nobody, which is compared with a model.
- Which canceled jobs need cover, which is compared with a model, and who could cover them.
- When an appeal's line is tried, and for how many places: as it's made, and as someone declines, expires or cancels, but not for a place that's short, withdrawn or dismissed. That, the order of people whose turns tie, and the figures in the organizer's list are compared with a model in src/appeal.tests.
- That canceling an appeal, or suspending its organizer, withdraws everyone. Which cancellations an appeal takes over, whether it uses real or made-up people, and its limits on dates and times.
- That a volunteer sees an appeal's request as an ordinary one.
- That a move counts for the directory's order, which requests have "Move", which are recorded as cover, and that moving cover doesn't put its cancellation back on the desk. src/moves.tests also compares runs of moves and answers with a model.
- How far apart a repeat's dates are, the directory's order, the diary's figures, the coordinator's lists, mail, and every screen.

## Reading the code

- src/ is the server. Start with promises.stet, state.stet and rules.stet, then ledger.stet, which holds and returns hours, line.stet, which finds whose turn it is, and access.stet, which says who may see and do what. routes.stet lists the files that the page calls.
- site/src/ is the page, with a file for each screen. share/ is what both sides use.
- The page uses Stet's look, data tables, dialogs, toasts, tabs, menus, combobox and icons. The directory isn't a data table, since it's set like a printed page and sorting it would undo "least recently asked first". Bookings and the desk's short lists aren't either, since their rows are prose and buttons. There are no tooltips, since hints are printed where a phone can show them. Stet has no calendar or meter, so those are our own.

Anyone can join, with a code that's mailed to them. Coordinators invite and disable members. Admins also give roles, and can demote or disable each other.

## Putting it online
Stet's pages are experimental, and `stet doc KNOWN.pages` lists their known bugs.

For a hosting service, run `stet release --verify --target x86_64-linux-gnu` and then `stet deploy docker`, which adds a Dockerfile and out/backup. Ship everything in out/, and give it these settings. `stet doc DEPLOY BACKUPS` has the rest.
- HOST=0.0.0.0 serves other machines, and PORT is 8080 by default. HOSTS lists the names that people call it by, separated by commas, such as notes.example.com or a router's nas.lan or nas.fritz.box. The server refuses any other, apart from an address or a local name such as localhost.
- STET_BEHIND_PROXY=https says that a proxy in front of it handles TLS. With no proxy, as on a local network, set it to `none`. Passwords and cookies then travel unencrypted.
- DATA is the folder that it saves in, which has to be on a disk that lasts. After the first start, set DATA_THERE=1, so that it won't start empty if that disk is missing. Back it up with `out/backup --from FOLDER --to NEW_FOLDER`, and never with cp.
- ADMIN_EMAIL and ADMIN_PASSWORD add an admin. Use an address that's yours, since its mail can reset the password. If no admin can sign in, a new address adds another.
- SMTP is the mail relay's HOST:PORT, and SMTP_LOGIN is user:password@HOST if it needs a login. MAIL_FROM is the sender's address, and SITE_URL is where a mail's links lead.
