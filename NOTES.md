# Notes

## Open questions
- **If one of three replacements for a place cancels, should both of the others count as cover for that?**
  The rule for spares speaks of one person. For now both stay with the place, and the desk still lists it
  once. Otherwise the third would no longer be spare, and the desk would ask for a fourth while they were
  booked, as soon as the second said no.

## Rules that always hold
### Who may see and do what
- **A visitor** can only sign in or join. **A new member** can become a volunteer, apply to organize
  for a group, or both, and sees the directory's headings but nothing about any person.
- **A volunteer** writes their own entries, sets their own allowance and rest days, answers the
  requests made of them, and confirms the time that they worked. Nobody does those for them,
  except that a coordinator can pass on a refusal or a cancellation.
- **An approved organizer** reads the directory, makes requests and appeals, and sees and cancels their
  own. Only they can move one of their requests. Two organizers of one group don't share them.
- **A coordinator** approves each organizer, reads the directory and every volunteer's diary,
  and asks for cover on a group's behalf. The role is a trusted one, so they may also organize, and
  approve themselves. They still see every allowance and all contact details on the desk.
  **An admin** is a coordinator who also gives roles.
- Nobody becomes approved by respelling their group's name.

### Hours
- All of my entries draw on one monthly allowance, and travel counts toward it.
- No request takes me over my allowance, even if two arrive at once.
- I'm never booked for two things at once, counting the travel to and from each.
- Nobody can ask for me on a rest day.
- A request holds its hours until I answer it, it's moved or canceled, or it expires.
- Canceling gives back exactly the hours that were held.
- A request's date, times and travel change only when it's moved, and one that has ended never comes back.
- I can't accept a request after it has expired.
- A job can't be moved or canceled once it has begun, and I confirm my time only after it ends.
- A request that fits is taken, if its organizer has a try left.
- A request is saved only under the heading that its organizer was shown.

### Cover
- A spare replacement covers the job's next cancellation, and nobody covers two at once.

### Moves
- A job that has moved holds hours for its new time only.
- My yes to one time is never taken as a yes to another.
- A move that's refused leaves the job as it was.
- A move keeps all the rules on hours and privacy, as a new request does. The hours and the time that the
  job itself held don't count against it.

### Appeals
- An appeal never has more people waiting or accepted than it needs, even when answers, expiries and
  cover arrive at once.
- An appeal asks me at most once by itself, and never ahead of someone in its line whom the job fits.
  Its requests keep all the rules on hours.
- An appeal gives an organizer no way to test my hours without using a try.
- An organizer is never told who was passed over, or why. A volunteer isn't told who else was asked.

### Mail
- No mail about my job is sent to me after a newer one, whether I'm its volunteer or its organizer.
- A delay in someone else's mail never holds up mine.

### Privacy
- An organizer is never shown my allowance, my hours, or why I'm unavailable. The directory's order
  and its search by date may hint at why.
- An organizer who keeps asking could work out my allowance, and I'm told so wherever I set it.
- Nothing that an organizer is sent shows that my allowance is 0, beyond my being unavailable. My
  entries stay in the directory.
- An organizer gets my phone number and email address only for a job that I accepted, only while
  they're approved, and never after the seventh day following its date, by the town's clocks.
- An organizer gets answers to at most three requests or moves for me in a day.

## Other rules
- A volunteer has at most 12 entries, each under a different heading. They may make up a heading. One
  that differs from another only in capitals or spacing is the same heading. Headings aren't merged,
  so only a volunteer can move their entry.
- Volunteers list themselves, with no approval.
- Each entry says how long its volunteer travels each way, up to an hour. Organizers can't change it.
- A job is between 6 am and 11 pm by the town's clocks, in quarter hours, up to 180 days ahead. It
  counts toward the calendar month of its date, and unused hours don't carry over.
- There's one allowance for all months, so past months are shown against today's.
- A volunteer may go over their own allowance, by lowering it or by confirming that a job ran long.
  Their bookings stand, and nobody can ask for more. They may still accept a waiting request, as they
  may on a day that they've since blocked out.
- A search by date lists whoever could do a one-hour job at some time that day, under any of their
  entries. It lists all of those, so one with more travel may turn out not to fit.
- "Least recently asked" is by person, across all their entries and all groups, whatever the answer
  was. Those never asked come first, by name.
- Wherever people, headings or groups go in order of name, capitals and accents don't count.
- If an entry goes under another heading while someone fills in a request for it, the form refuses it, says
  that they no longer offer that, and keeps what was typed. That uses no try. A new description or travel,
  or the heading's capitals or spacing, refuses nothing.
- A request has to leave an hour before the volunteer would set out. It expires after 72 hours, or 24
  if it came down an appeal's line, or when they would have set out, if that's sooner. Both sides are
  shown the weekday, date and time when it expires, by the town's clocks.
- Either side can cancel until the job starts. The organizer then loses the contact details, as they
  do if they're suspended. A volunteer sees the organizer's details while a request is open, and those
  don't lapse.
- Each date of a repeat has its own week of contact details, and confirming the time, even as none,
  doesn't move its end. Afterwards the booking stays in the organizer's list, with the volunteer's name.
- Two taps or clicks on one spot, within a second, answer one job at most: the second is ignored if
  another button has moved there. The same goes for confirming time, approving an organizer and asking for
  cover. Keys aren't held back.
- A rest day is a date up to a year ahead, or a day of every week. Adding one cancels nothing.
- Time worked is confirmed once, after the job ends, and replaces the hours held. Until then they stay
  held.
- A request can repeat every one, two or four weeks, for up to six dates. Each date is held, answered
  and canceled by itself. Dates that don't fit are left out, and the organizer is told which.
- An organizer can try each volunteer three times a day, by the town's clocks. Every request counts,
  whether it's taken, refused or later withdrawn, and a repeat counts once. A mistake in the form doesn't
  count, and nor does cover that the coordinator asks for.
- "Nearly spent" means that some hours are used, and at most a quarter or under two hours are left.
- On the desk, someone whose allowance is 0 doesn't count as holding a skill, and someone who has only
  used up the month does. A skill whose people all give 0 hours comes before those that rest on one
  person, with their names and "Nobody is giving hours".
- A job that was asked for by name needs cover from when its volunteer cancels until someone else
  accepts, it starts, an appeal takes it over, or the organizer or coordinator says that none is needed.
  The coordinator asks one person at a time, and nobody who has already said no to that organizer for any
  of that time is offered. A no to another organizer of the same group doesn't count.
- The organizer's own new request for that skill counts as cover if it takes in at least half of the job's
  time. It covers one job, the nearest in time. If they cancel the cover, and nobody else has yet to
  answer, the search ends.
- A replacement is spare while they and someone else are both waiting or accepted for one cancellation.
  When a volunteer cancels, one who was spare counts as cover for that instead, if their request would as
  the organizer's new one. The choice goes to one who hasn't been moved, then to the nearest in time, and
  then to one who has yet to answer.
- If whoever cancels was a replacement, the others who were asked for that same place come first. All of
  them who would count stay with it, so that a third is still spare.
- A volunteer is mailed when they're asked or a group cancels. An organizer is mailed when a request
  by name is answered, expires or is canceled by its volunteer.
- If the relay puts off a mail, that person's later mail about the same organizer's jobs waits behind it,
  and then goes in order. A mail is given up if the relay refuses it, or hasn't taken it in three days.
- Disabling an account unlists its entries and ends its bookings that haven't started, on both sides.
  Suspending an organizer withdraws theirs. Either ends that organizer's searches for cover, for good.
- Group names that differ only in capitals or spacing are one group, as with headings, also where the
  desk counts a volunteer's groups. A new spelling is saved as typed, and its organizer stays waiting,
  approved or suspended. Leaving out the space between two words makes another name.
- An organizer who names another group needs a new approval. Meanwhile their requests stand, and their
  canceled jobs stay on the desk, but nobody can be asked to cover them.
- A coordinator can load and remove the sample town, and answers for its people, who can't sign in.
  Real and made-up volunteers never cover for each other.

## Other rules for moves
- A waiting or accepted request can be moved until its job starts, to any other date or times that a new
  request could have. Its volunteer, group, place and duty stay. Each date of a repeat moves by itself.
- The volunteer must still be listed under its heading, and the travel is what that entry now says.
- The job then waits for an answer again, with a new request's deadline, and the organizer has no contact
  details for it until it's accepted. It counts as asking the volunteer, for the directory's order.
- A move uses a try, whether or not the volunteer is available, and the organizer isn't told why they
  aren't. One that's refused for anything else, such as having the same date and times, uses none.
- The volunteer gets one mail, with the old and new dates and times. Both sides see the job once, with
  "Moved from" and the date and times that it had just before, even after it has ended.
- An answer, a cancellation or a move is refused if it's from a page that shows the job at another time.
- If a moved job is declined or expires, its old time doesn't come back, and nothing goes on the desk.
- A job that's moved onto the time of a cancellation doesn't count as cover for it, since a move adds nobody.
- A volunteer who is over their allowance can't be moved within that month, unless the moved job brings
  them back within it.
- An appeal's requests can't be moved, and that includes cover for its short places.
- Cover for a cancellation, whoever asked for it, can be moved only once it's accepted. That cancellation
  then stays covered, and the job can be moved again before it's answered. That ends if they're taken as a
  spare for another cancellation. If their move is then unanswered, they're like any cover that's waiting.

## Other rules for appeals
- An appeal is for one date and one heading, starts at least an hour ahead, and needs 1 to 6 people.
  One that's refused uses no try.
- When a place needs someone, the appeal goes through those then listed under its heading, least recently
  asked first. It skips the organizer, anyone it has tried, anyone who has said no to that organizer for
  any of that time, and anyone for whom the organizer has no try left today.
- Each of the others uses a try, until the job fits someone, with their own travel and an hour's notice.
  Those passed over keep their turn and hear nothing, and that appeal doesn't try them again.
- An appeal may ask someone whom the coordinator has already asked to cover it, once, unless they said no.
  That includes cover that was withdrawn.
- An appeal uses only real volunteers, or only made-up ones if its heading had no real ones when it was
  made. The organizer's own entry makes a heading real. The sample town's own appeal always uses made-up
  ones. Removing the town cancels every appeal that uses them.
- When someone declines, lets it expire, cancels after accepting or is disabled, their place goes down
  the line at once. That opens no cancellation on the desk.
- If the line runs out, the place is short, and the appeal never tries to fill it again. Until the job
  starts, the desk lists the job once, with its short places.
- The coordinator asks one person at a time for each short place, with 72 hours to answer, and they count
  as waiting. If they decline or let it expire, it's short again. If they accept and then cancel, it goes
  down the line. The organizer's other requests never count as cover for it.
- A new appeal takes over, for good, those of its organizer's cancellations that it would count as cover
  for, if nobody's answer is awaited: at most one for each place, nearest in time first.
- Withdrawing one person, or dismissing a short place, lowers the number needed by one, and asks nobody.
- Until the job starts, the organizer can cancel the whole appeal, which withdraws everyone. Suspending or
  disabling them does that too, for good. While they await approval for another group, nobody is asked,
  and vacated places go short.
- The organizer's list shows an appeal as one job, with how many are needed, accepted, waiting and short,
  and each person asked beneath it. Someone who has confirmed their time still counts as accepted.
- The organizer is mailed for an acceptance and a cancellation, and once each time that places go short,
  as when cover is declined or expires. They aren't mailed for a decline or expiry that's passed on.
