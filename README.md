# Borrow a Volunteer

A town's directory of volunteer skills. Each volunteer sets one private monthly allowance of hours, and it holds across every group that asks for them. Organizers search by date and make requests. Volunteers answer them, block out rest days and confirm the time that they worked. The coordinator sees who is nearly spent, which skills rest on one person, and who could cover a cancellation.

SPEC.md is the brief, and NOTES.md has the rules and the open questions.

## Starting it

    ADMIN_EMAIL=you@example.com ADMIN_PASSWORD=a-long-password stet run --watch

Open http://127.0.0.1:8081, sign in, and press **Load the sample town**. To try it as a volunteer or an organizer, sign up as either on your account page, or create more accounts. Mail, including the code to join, is printed in the terminal. This needs Node 22.15 or later.

The server also starts with no settings, but then has no coordinator. The town's name and time zone are in share/town.stet.

## What's proved and what's tested

`stet prove --thorough` proves these of every change that the server can make. They're also checked as each change is saved.
- No new request takes a volunteer over their allowance, or falls on a rest day. What each booking holds, which month it's in and which dates are rest days come from short helpers that the proof shares with the code, and those are only tested.
- No new request overlaps an open booking of the same volunteer, counting the travel for both. That "open" means pending or accepted is only tested.
- A month's used hours always move by as much as its bookings hold.
- A booking's terms never change, it's never deleted, and its status only follows the table `Status.can_become`.
- A request is in the name of an approved organizer, and only a coordinator approves one.
- Only the volunteer sets their limits, writes their entries, accepts a request or confirms their time, and they can't accept after it has expired. A coordinator does these for the sample town's people.

These are proved of single functions:
- Canceling, declining or expiring a booking gives back its length and both journeys, and accepting it takes nothing more.
- `access.confidential` opens a volunteer's limits and contact details only for them or a coordinator. `access.volunteer_contact` gives contact details only to the organizer of a booking that's accepted or done. The compiler checks that nothing else opens those rows, apart from the rules and `ledger.is_free`, which answers yes or no.

The rest is only tested, by `stet test --thorough --scripts`. That includes that no reply shows an organizer someone's hours or why they're unavailable, that a request which fits is taken, when requests expire, the directory's order, the coordinator's lists, cover, mail, and every screen. An organizer can still infer a little from which requests go through, as NOTES.md explains.

## Reading the code

- src/ is the server. Start with state.stet and rules.stet, then ledger.stet, which holds and returns hours, and access.stet, which says who may see and do what. routes.stet lists the files that the page calls.
- site/src/ is the page, with a file for each screen. share/ is what both sides use.
- The page uses Stet's look, data tables, dialogs, toasts, tabs, menus, combobox and icons. The directory isn't a data table, since it's set like a printed page and sorting it would undo "least recently asked first". Bookings and the desk's short lists aren't either, since their rows are prose and buttons. There are no tooltips, since hints are printed where a phone can show them. Stet has no calendar or meter, so those are our own.

Anyone can join, with a code that's mailed to them. Coordinators invite and disable members. Admins also give roles, and can demote or disable each other.

## Putting it online
Stet's pages are experimental, and `stet doc KNOWN.pages` lists their known bugs.

For a hosting service, run `stet release --verify --target x86_64-linux-gnu` and then `stet deploy docker`, which adds a Dockerfile and out/backup. Ship everything in out/, and give it these settings. `stet doc DEPLOY BACKUPS` has the rest.
- HOST=0.0.0.0 serves other machines, and PORT is 8080 by default. HOSTS lists the names that people call it by, separated by commas, such as notes.example.com or a router's nas.lan or nas.fritz.box. The server refuses any other, apart from an address or a local name such as localhost.
- STET_BEHIND_PROXY=https says that a proxy in front of it handles TLS. With no proxy, as on a local network, set it to `none`. Passwords and cookies then travel unencrypted.
- DATA is the folder that it saves in, which has to be on a disk that lasts. After the first start, set DATA_THERE=1, so that it won't start empty if that disk is missing. Back it up with `out/backup --from FOLDER --to NEW_FOLDER`, and never with cp.
- ADMIN_EMAIL and ADMIN_PASSWORD add an admin. Use an address that's yours, since its mail can reset the password. If no admin can sign in, a new address adds another.
- SMTP is the mail relay's HOST:PORT, and SMTP_LOGIN is user:password@HOST if it needs a login. MAIL_FROM is the sender's address, and SITE_URL is where a mail's links lead.
