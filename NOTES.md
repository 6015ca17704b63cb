# Notes

SPEC.md is the brief, and README.md says how the program is used. No question about them is open.

In these rules, "I" am a volunteer. A *request* is any asking of me for one date: by name, by an
appeal's line or as cover. Dates and times are by the town's clocks.

## Rules that always hold
### Who may see and do what
- **A visitor** can only sign in or join. **A new member** can become a volunteer, with no approval,
  or apply to organize for a group, or both. They see the directory's headings, but nothing about
  any person.
- **A volunteer** writes their own entries, sets their own allowance and rest days, answers the
  requests made of them, and confirms the time that they worked. Nobody does those for them,
  except that a coordinator can pass on a refusal or a cancellation.
- **An approved organizer** reads the directory, makes requests and appeals, and sees and cancels
  their own. Only they can move one of their requests. Two organizers of one group don't share them.
- **A coordinator** approves each organizer, reads the directory, sees every diary, allowance and
  contact detail on the desk, and asks for cover on a group's behalf. The role is a trusted one, so
  they may also organize, and approve themselves. **An admin** is a coordinator who also gives roles.
- Nobody becomes approved by respelling their group's name.

### Hours
- All of my entries draw on one monthly allowance, and travel counts toward it.
- A job *fits* me if it's within the hours that I have left, isn't on a rest day, and overlaps no
  other job of mine, counting the travel to and from each. In a move, the job's own hours and time
  don't count against it.
- No request or move that doesn't fit is taken, even if two arrive at once. One that fits is taken,
  if its organizer has a try left.
- A request holds its hours until I answer it, it's moved or canceled, or it expires. Canceling gives
  back exactly the hours that were held, and a job that has moved holds hours for its new time only.

### Requests
- A request is saved only under the heading that its organizer was shown.
- Its date, times and travel change only when it's moved, and a move that's refused leaves it as it
  was. My yes to one time is never taken as a yes to another.
- I can't accept a request after it has expired, and one that has ended never comes back.
- A job can't be moved or canceled once it has begun, and I confirm my time only after it ends.

### Appeals and cover
- An appeal never has more people waiting or accepted than it needs, even when answers, expiries and
  cover arrive at once.
- An appeal's line asks me at most once, and never ahead of someone in it whom the job fits.
- A spare replacement covers the job's next cancellation, and nobody covers two at once.

### Privacy
- An organizer is never shown my allowance or my hours, or why I'm unavailable, even if my allowance
  is 0. The directory's order and its search by date may hint at why. An organizer who keeps asking
  could work out my allowance, and I'm told so wherever I set it.
- An organizer isn't told whom an appeal passed over, and I'm not told who else it asked.
- **Tries.** An organizer can try me three times a day, and no request, move or appeal tests my hours
  without using a try. Each request or move uses one, whether it's taken, doesn't fit or is later
  withdrawn, and a repeat counts once. An appeal's line uses one if it asks me or passes me over.
  A call that's refused for any other reason uses none, and nor does cover that the coordinator asks for.
- **Contact details.** An organizer has my phone number and email address only while they're approved,
  and only for a job that I've accepted at its present time and that neither side has canceled. They
  lapse when the seventh day after the job's date ends, whatever time I confirm, and the job then
  stays in their list with just my name. I have the organizer's while the job is waiting or accepted.

### Mail
- No mail about my job is sent to me after a newer one, and the same goes for its organizer.
- A delay in someone else's mail never holds up mine.

## Other rules
### The directory
- A volunteer has at most 12 entries, each under a different heading, and may make up a heading. Only
  they can put their entry under another. An entry stays listed while their allowance is 0.
- Each entry says how long its volunteer travels each way, up to an hour. Organizers can't change it.
- Headings that differ only in capitals or spacing are one heading, and the same goes for groups. An
  accent, or leaving out the space between two words, makes another name.
- Wherever people, headings or groups go in order of name, capitals and accents don't count.
- "Least recently asked" is by person, across all their entries and all groups, whatever the answer
  was. A move counts as asking. Those never asked come first, by name.
- A search by date lists whoever could do a one-hour job at some time that day, under any of their
  entries. It lists all of those, so one with more travel may turn out not to fit.

### Allowances and rest days
- A job counts toward the calendar month of its date, and unused hours don't carry over. There's one
  allowance for all months, so past months are shown against today's.
- Time worked is confirmed once, and replaces the hours held. Until then they stay held.
- A rest day is a date up to a year ahead, or a day of every week. Adding one cancels nothing.
- A volunteer may go over their own allowance, by lowering it or by confirming that a job ran long.
  Their bookings stand, but nobody can ask for more, or move a job within that month unless that brings
  them back within it. They may still accept a waiting request, as they may on a new rest day.

### Asking and answering
- A job is between 6 am and 11 pm, in quarter hours, up to 180 days ahead.
- **Deadlines.** A request or a move has to leave an hour before the volunteer would set out. It expires
  after 72 hours, or 24 if it came down an appeal's line, or when they would have set out, if that's
  sooner. Both sides are shown the weekday, date and time when it expires.
- A request by name can repeat every one, two or four weeks, for up to six dates. Dates that don't fit
  are left out, and the organizer is told which. Each of the others is then a request of its own.
- If an entry goes under another heading while someone fills in a request for it, the form refuses it,
  says that they no longer offer that, and keeps what was typed. No other edit to the entry does that.
- Either side can cancel until the job starts.
- An answer, a cancellation or a move is refused if it's from a page that shows the job at another time.
- Two taps or clicks on one spot, within a second, answer one job at most: the second is ignored if
  another button has moved there. The same goes for confirming time, approving an organizer and asking
  for cover, but not for keys.

### Moves
- A waiting or accepted request can be moved to any other date or times that a new request could have.
  Its volunteer, group, place and duty stay. An appeal's requests can't be moved, and that includes
  cover for its short places.
- The volunteer must still be listed under its heading, and the travel is what that entry now says.
- The job then waits for an answer again. If it's declined or expires, its old time doesn't come back,
  and nothing goes on the desk.
- Both sides see the job once, with "Moved from" and the date and times that it had just before, even
  after it has ended.

### Cover for a cancellation
- A job that was asked for by name needs cover from when its volunteer cancels. The search ends when
  someone else accepts, the job starts, an appeal takes it over, or the organizer or coordinator says
  that none is needed.
- If the organizer withdraws a replacement, that ends the search too, unless another has yet to answer.
  In that case it goes on, even if the one who was withdrawn had accepted.
- A replacement can be moved only once they've accepted. The cancellation then stays covered, whatever
  becomes of the moved job, which can be moved again before it's answered. That ends if they're taken as
  a spare for another cancellation. If their move is then unanswered, they're like any who is waiting.
- The coordinator asks one person at a time. Nobody is offered who has said no to that organizer for any
  of that time. A no to another organizer of the same group doesn't count.
- The organizer's own new request under that heading counts as cover if it takes in at least half of the
  job's time. It covers one job, the nearest in time.
- A new appeal takes over, for good, those of its organizer's cancellations that it would count as cover
  for, if nobody's answer is awaited: at most one for each place, nearest in time first.
- A replacement is *spare* while they and someone else are both waiting or accepted for one cancellation.
  When a volunteer cancels, one who was spare counts as cover for that instead, if their request would as
  the organizer's new one. The choice goes to one who hasn't been moved, then to the nearest in time, and
  then to one who has yet to answer.
- If whoever cancels was a replacement, the others who were asked for that same place come first, and all
  of them who would count stay with it. So if one of three cancels, both of the others stay, and the desk
  lists the place once.

### Appeals
- An appeal is for one date and one heading, starts at least an hour ahead, and needs 1 to 6 people.
- When a place needs someone, the appeal goes through those then listed under its heading, least recently
  asked first. It skips the organizer, anyone it has tried, anyone who has said no to that organizer for
  any of that time, and anyone for whom the organizer has no try left today.
- It asks the first of the others whom the job fits, with their own travel and an hour's notice. Those
  passed over keep their turn and hear nothing.
- When someone declines, lets it expire, cancels after accepting or is disabled, their place goes down
  the line at once. That opens no cancellation on the desk.
- If the line runs out, the place is *short*, and the appeal never tries to fill it again. Until the job
  starts, the desk lists the job once, with its short places.
- The coordinator asks one person at a time for each short place, and they count as waiting. If they
  decline or let it expire, it's short again. If they accept and then cancel, it goes down the line. The
  organizer's other requests never count as cover for it.
- The line may still ask someone whom the coordinator has asked to cover the appeal, even if that was
  withdrawn, unless they said no.
- Withdrawing one person, or dismissing a short place, lowers the number needed by one, and asks nobody.
  Until the job starts, the organizer can cancel the whole appeal, which withdraws everyone.
- The organizer's list shows an appeal as one job, with how many are needed, accepted, waiting and short,
  and each person asked beneath it. Someone who has confirmed their time still counts as accepted.

### The desk
- "Nearly spent" means that some hours are used, and at most a quarter or under two hours are left.
- Someone whose allowance is 0 doesn't count as holding a skill, and someone who has only used up the
  month does. A skill whose people all give 0 hours comes before those that rest on one person, with
  their names and "Nobody is giving hours".

### Organizers and accounts
- A group's new spelling is saved as typed, and its organizer stays waiting, approved or suspended.
- An organizer who names another group needs a new approval. Meanwhile their requests stand and their
  canceled jobs stay on the desk, but nobody is asked for them, so an appeal's vacated places go short.
- Suspending an organizer withdraws their requests that haven't started, and ends their appeals and
  their searches for cover, for good. Disabling an account does that too. It also unlists the account's
  entries, and declines or cancels its own jobs that haven't started.

### What's mailed
- A volunteer is mailed when they're asked, or a group cancels or moves their job. A move is one mail,
  with the old and new dates and times.
- An organizer is mailed when a request is accepted, declined, expires or is canceled by its volunteer.
  For an appeal, a decline or an expiry isn't mailed, but they're told once each time that places go short.
- If the relay puts off a mail, that person's later mail about the same organizer's jobs waits behind it.
  A mail is given up if the relay refuses it, or hasn't taken it in three days.

### The sample town
- A coordinator can load and remove it, and answers for its people, who can't sign in. Real and made-up
  volunteers never cover for each other.
- An appeal uses only real volunteers, or only made-up ones if its heading had no real ones when it was
  made. The organizer's own entry makes a heading real. The sample town's own appeal always uses made-up
  ones. Removing the town cancels every appeal that uses them.
