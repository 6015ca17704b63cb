# Borrow a Volunteer

This is a web app for a town's volunteer center. It keeps a directory of what volunteers offer, such as driving a van or interpreting, and lets community groups book them. Each volunteer sets one private allowance of hours for a month, and it holds across every group, so six charities can't each ask for "just one afternoon".

Three kinds of people use it:
- **A volunteer** lists their skills, blocks out rest days, accepts or declines requests, and confirms the time that they worked.
- **An organizer** books help for a group. They can ask for someone by name, and move that job later. They can also make an *appeal*, which asks the least recently asked people in turn until it has enough.
- **The coordinator** approves organizers. Their desk shows who is nearly out of hours, which skills rest on one person, and who could cover a cancellation.

SPEC.md is the owner's brief, and NOTES.md has the rules in full.

## Trying it

You need Stet, and Node 22.15 or later. Start the server from this folder:

    ADMIN_EMAIL=you@example.com ADMIN_PASSWORD=a-long-password stet run --watch

That makes you an admin, which is a coordinator who can also give roles. The server saves its data in data/, and prints its mail in the terminal. In these steps you're also the organizer, and you book a volunteer called Vera.

1. **Sign in.** Open http://127.0.0.1:8081, and sign in with the address and password above.
2. **Apply for a group.** Press **Admin** at the top right, and then **Find help for a group**. Enter `Food Bank` and the phone number `555-0199`, and press **Apply**. Then open **Desk**, and press **Approve**.
3. **Join as Vera.** Open the same address in a private window, and press **Create an account**. Enter `vera@example.com`, `Vera` and the password `another-long-password`, and press **Join**. Copy the code from the mail in the terminal, and press **Join** again.
4. **Set her allowance.** Press **Become a volunteer**. Enter `10` hours a month and the phone number `555-0100`, and press **Sign me up**.
5. **List her skill.** Press **Add an entry**. Enter `Van driving` and `I have my own van.`, choose 30 minutes of travel each way, and press **Save**.
6. **Ask for her.** In the first window, open **Directory**, and press **Request** beside Vera. Choose tomorrow's date, and leave the times as 9 to 11 am. Enter `The hall` and `Move boxes`, and press **Send request**.
7. **Accept.** In Vera's window, open **Diary**, and press **Accept**.

Her diary now says **7 h left of 10 h**, since the job holds two hours and an hour of travel. If tomorrow is in a new month, turn her diary to that month to see it. In the first window, **Requests** has the job under "Booked", with her phone number.

For a fuller directory, press **Load the sample town** on the desk. Its people are made up, and the coordinator answers for them. The real town's name and time zone are set in share/town.stet, and the tests expect New York's zone.

## An allowance can be worked out

**Organizers are never shown an allowance, but one who keeps asking could work it out.** The owner accepts that, and volunteers are told of it wherever they set theirs. An organizer gets only three *tries* a day at each volunteer, and a refusal gives no reason. But the dates that three repeating requests get add up to the hours that were left, as src/tries.tests shows. Single requests and moves, with searches between them, can measure a small allowance too.

An appeal names nobody that it passed over, but comparing it with the directory's order shows who they were, at the cost of a try each. That order and the search by date may also hint at why someone is unavailable, as when they're missing every Sunday.

## Cover is a guess

When a volunteer cancels, the coordinator's desk lists the job until someone covers it. The organizer may find a replacement too, but a request by name doesn't say which job it belongs to, or how many people that job needs. So the desk guesses which cancellation a request covers, from its organizer, heading and times, by the rules in NOTES.md. If two people are waiting or accepted for one cancellation, one of them is *spare*, and can cover the next. The guess has these limits:

- **It can take separate work for cover.** An extra person, or a job at another place, counts if it has the same organizer and heading and takes in half of the canceled time. A replacement counts in full, though they may do only that half.
- **It misses** anyone who was asked before the cancellation and wasn't a spare replacement, anyone whom another organizer of the group asked, and a job that's moved onto the canceled time. The desk then goes on looking until someone presses "No cover needed".
- **Two replacements can count for the same cancellation,** if it's the nearest in time for both, while another one stays on the desk.
- **A spare is handed on only at the moment that a volunteer cancels a job that was asked for by name.** They don't step in when another cancellation's cover is declined or expires, or for an appeal. Until then both people stay asked, and it's for the organizer to withdraw one.

## Known problems

Reviews found these, and they haven't been mended.

**For volunteers**
- A slip in confirming the time worked can't be corrected, so those hours stay used for the month.
- A job can be moved after its volunteer has set out, and they're only told by mail. The mail that asks them for a job doesn't say how long they have to answer, which may be just an hour.
- The diary shows one month's booked jobs, so on the month's last day it leaves out tomorrow's.
- A phone number of over 30 characters is refused, with a message that says it has too few digits.

**For organizers**
- Withdrawing the only replacement for a canceled job ends the search for cover, with no warning.
- Each move uses one of the day's three tries, so a long repeat can't all be moved in one day. An appeal that finds no tries left asks nobody, and doesn't try again the next day.
- After an organizer changes group, their older jobs and appeals still ask in the old group's name.

**For the coordinator**
- A volunteer isn't mailed when you cancel their job for them or disable their account, so tell them yourself. Either counts as their no, even if it was a slip, and the desk won't offer them for that job again.
- A suspended organizer who names another group comes back under "Organizers to approve", with no sign of the suspension.
- Remove the sample town before real use. Its people can hide a skill that rests on one real person, and a real appeal may wait on them without saying so.

**For whoever runs it**
- With 300 volunteers, 3,600 entries and 100 cancellations, the desk took 7 seconds to open.
- If a release before commit ece89d0 suspended an organizer, approving them again brings their old searches for cover back to the desk.

## What's proved and what's tested

A proof covers every input, and a test covers the cases that it tries. `stet prove --thorough` checks the proofs in a few minutes, and `stet test --thorough --scripts` runs the tests in under half an hour.

### Proved
These are the main rules that are proved, and they're all about the server. A job *fits* a volunteer if it's within their hours for that month, isn't on a rest day, and overlaps none of their waiting or accepted jobs. Travel counts, for both the hours and the overlap.

- **Nobody is overbooked.** No request or move is saved unless it fits. Canceling gives back exactly the hours that were held.
- **Nobody is turned away for nothing.** A request by name that fits is taken, if it's from an approved organizer with a try left, for someone else who is still listed under that heading, and neither too soon nor too far ahead.
- **A yes stays with its time.** An answer counts only for the date and times that were sent with it. A job's time changes only when its organizer moves it, and it then needs a new answer. A move that's refused changes no job.
- **Deadlines hold.** A real volunteer has at least an hour to answer, and at most three days, or one day when it's their turn in an appeal. A request can't be accepted after that. A job can't be moved or canceled once it has begun, and one that has ended never comes back.
- **An appeal is fair.** It never has more people than it needs. It gives nobody two turns, and never asks someone ahead of a person whom it may ask, whom the job fits and who was last asked longer ago.
- **People decide for themselves.** Only a volunteer sets their allowance, writes their entries, accepts a job or confirms their time, though a coordinator does so for the sample town's people. Only a coordinator approves an organizer, and every request is in an approved organizer's name.
- **Asking is rationed.** Each request by name or move that gets a yes or a no uses one of the organizer's three tries, and so does each person whom an appeal asks in turn or passes over. This leaves out cover that the coordinator asks for.
- **Contact details are earned.** An organizer's list has only their own jobs. It gives a volunteer's phone number and email address just while the job is accepted or done and the organizer is approved, until the end of the seventh day after the job.
- **Allowances aren't shown.** Nothing else that an organizer can look up depends on another person's allowance, rest days, monthly total or contact details, apart from the search by date. That search, and the reply to a request or a move, say whether someone is available and never why not. This leaves out an organizer who is also a coordinator, and the address that someone signs in with. Its list of what can be looked up is kept by hand, and a test fails if something is missing.

The proofs trust Stet's store and sign-in, and say nothing of a call that stops on an internal error. They take the code's word for what the town's clocks show, which names are the same, and who is a coordinator or made up. They start from an empty store. Of data that another release saved, only the monthly totals and the appeals' places are checked, as the server starts.

### Only tested
These have tests, and no proof:
- Every screen, and that the page sends the heading and the times that it shows.
- All mail: its words, its order, and that it tells an organizer nothing private.
- Which canceled jobs need cover, who could cover them, and the guess above. That nobody covers two cancellations at once is checked on every change, and isn't proved.
- That a request does expire on time and free its hours, that an appeal then goes on to the next person, and that each request records when its volunteer was last asked.
- That an appeal is saved as its organizer typed it, and that canceling it withdraws everyone.
- That other groups' bookings change nothing in what an organizer looks up, and that their other actions give away no secret. Those tests don't compare how long a reply takes, and don't reach editing an entry or resetting a password.
- The town's clock, the limit of 180 days, the dates of a repeat, the order and spelling of names, and the figures in the diary and on the desk.

## Reading the code

- src/ is the server, and routes.stet lists the files that the page calls. Start with promises.stet, state.stet and rules.stet, which say what every change has to keep. Then read access.stet, which says who may see and do what, and ledger.stet, which holds and returns hours.
- asking.stet makes every kind of request, timing.stet says when one may be made, and lifecycle.stet follows it from then on. line.stet finds whose turn it is in an appeal.
- For cover, cover_search.stet says when a search ends, cover_guess.stet makes the guess, and cancellations.stet saves the outcome.
- site/src/ is the page, with a file for each screen, and share/ is what both sides use. AGENTS.md says where the tests' helpers and the proofs' helpers are.

The page uses Stet's look, data tables, dialogs, toasts, tabs, menus, combobox and icons. The directory isn't a data table, since it's set like a printed page and sorting it would undo "least recently asked first". Bookings and the desk's short lists aren't either, since their rows are prose and buttons. There are no tooltips, since hints are printed where a phone can show them. Stet has no calendar or meter, so those are our own.

## Putting it online
Stet's pages are experimental, and `stet doc KNOWN.pages` lists their known bugs.

Anyone can join, with a code that's mailed to them. Coordinators invite and disable members. Admins also give roles, and can demote or disable each other. The server starts with no settings, but then has no coordinator. Back up before an upgrade, since an earlier release may not open the newer data.

For a hosting service, run `stet release --verify --target x86_64-linux-gnu` and then `stet deploy docker`, which adds a Dockerfile and out/backup. Ship everything in out/, and give it these settings. `stet doc DEPLOY BACKUPS` has the rest.
- HOST=0.0.0.0 serves other machines, and PORT is 8080 by default. HOSTS lists the names that people call it by, separated by commas, such as notes.example.com or a router's nas.lan or nas.fritz.box. The server refuses any other, apart from an address or a local name such as localhost.
- STET_BEHIND_PROXY=https says that a proxy in front of it handles TLS. With no proxy, as on a local network, set it to `none`. Passwords and cookies then travel unencrypted.
- DATA is the folder that it saves in, which has to be on a disk that lasts. After the first start, set DATA_THERE=1, so that it won't start empty if that disk is missing. Back it up with `out/backup --from FOLDER --to NEW_FOLDER`, and never with cp.
- ADMIN_EMAIL and ADMIN_PASSWORD add an admin. Use an address that's yours, since its mail can reset the password. If no admin can sign in, a new address adds another.
- SMTP is the mail relay's HOST:PORT, and SMTP_LOGIN is user:password@HOST if it needs a login. MAIL_FROM is the sender's address, and SITE_URL is where a mail's links lead.
