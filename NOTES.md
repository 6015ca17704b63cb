# Notes

## Open questions
- **Should an organizer's own details lapse too?** A volunteer sees them while a request is open, and an
  accepted job stays open until its time is confirmed. So one who never confirms keeps them for good.

## Rules that always hold
### Who may see and do what
- **A visitor** can only sign in or join. **A new member** can become a volunteer, apply to organize
  for a group, or both, and sees the directory's headings but nothing about any person.
- **A volunteer** writes their own entries, sets their own allowance and rest days, answers the
  requests made of them, and confirms the time that they worked. Nobody does those for them,
  except that a coordinator can pass on a refusal or a cancellation.
- **An approved organizer** reads the directory, makes requests, and sees and cancels their own. Two
  organizers of one group don't share requests.
- **A coordinator** approves each organizer, reads the directory and every volunteer's diary,
  and asks for cover on a group's behalf. The role is a trusted one, so they may also organize, and
  approve themselves. They still see every allowance and all contact details on the desk.
  **An admin** is a coordinator who also gives roles.
- Nobody becomes approved by respelling their group's name.

### Hours
- All of my entries draw on one monthly allowance, and travel counts toward it.
- No request takes me over my allowance, even if two arrive at once.
- I'm never booked for two things at once, counting the travel to and from each.
- Nobody can ask for me on a rest day.
- A request holds its hours until I answer it, it's canceled or it expires.
- Canceling gives back exactly the hours that were held.
- A request's date, times and travel never change, and one that has ended never comes back.
- I can't accept a request after it has expired.
- A job can't be canceled once it has begun, and I confirm my time only after it ends.
- A request that fits is taken, if its organizer has a try left.

### Privacy
- An organizer is never shown my allowance, my hours, or why I'm unavailable. The directory's order
  and its search by date may hint at why.
- An organizer who keeps asking could work out my allowance, and I'm told so wherever I set it.
- Nothing that an organizer is sent shows that my allowance is 0, beyond my being unavailable. My
  entries stay in the directory.
- An organizer gets my phone number and email address only for a job that I accepted, only while
  they're approved, and never after the seventh day following its date, by the town's clocks.
- An organizer gets answers to at most three requests for me in a day.

## Other rules
- A volunteer has at most 12 entries, each under a different heading. They may make up a heading. One
  that differs from another only in capitals or spacing is the same heading. Headings aren't merged,
  so only a volunteer can move their entry.
- Volunteers list themselves, with no approval.
- Each entry says how long its volunteer travels each way, up to an hour. Organizers can't change it.
- A job is between 6 am and 11 pm by the town's clocks, in quarter hours, up to 180 days ahead. It
  counts toward the calendar month of its date, and unused hours don't carry over.
- There's one allowance for all months, so past months are shown against today's.
- A volunteer may go over their own allowance, by lowering it or by confirming that a job ran long.
  Their bookings stand, and nobody can ask for more. They may still accept a waiting request, as they
  may on a day that they've since blocked out.
- A search by date lists whoever could do a one-hour job at some time that day, under any of their
  entries. It lists all of those, so one with more travel may turn out not to fit.
- "Least recently asked" is by person, across all their entries and all groups, whatever the answer
  was. Those never asked come first, by name.
- A request has to leave an hour before the volunteer would set out. It expires after 72 hours, or
  when they would have set out, if that's sooner. Both sides are shown the weekday, date and time
  when it expires, by the town's clocks.
- Either side can cancel until the job starts. The organizer then loses the contact details, as they
  do if they're suspended. A volunteer sees the organizer's details while a request is open.
- Each date of a repeat has its own week of contact details, and confirming the time, even as none,
  doesn't move its end. Afterwards the booking stays in the organizer's list, with the volunteer's name.
- A rest day is a date up to a year ahead, or a day of every week. Adding one cancels nothing.
- Time worked is confirmed once, after the job ends, and replaces the hours held. Until then they stay
  held.
- A request can repeat every one, two or four weeks, for up to six dates. Each date is held, answered
  and canceled by itself. Dates that don't fit are left out, and the organizer is told which.
- An organizer can try each volunteer three times a day, by the town's clocks. Every request counts,
  whether it's taken, refused or later withdrawn, and a repeat counts once. A mistake in the form doesn't
  count, and nor does cover that the coordinator asks for.
- "Nearly spent" means that some hours are used, and at most a quarter or under two hours are left.
- On the desk, someone whose allowance is 0 doesn't count as holding a skill, and someone who has only
  used up the month does. A skill whose people all give 0 hours comes before those that rest on one
  person, with their names and "Nobody is giving hours".
- A job needs cover from when its volunteer cancels until someone else accepts, it starts, or the
  organizer or coordinator says that none is needed. The coordinator asks one person at a time, and
  nobody who has already said no to that group for any of that time is offered.
- The organizer's own request for that skill counts as cover if it takes in at least half of the job's
  time. It covers one job, the nearest in time. If they cancel the cover, and nobody else has yet to
  answer, the search ends.
- A volunteer is mailed when they're asked or a group cancels. An organizer is mailed when a request
  is answered, expires or is canceled by its volunteer.
- Disabling an account unlists its entries and ends its bookings that haven't started, on both sides.
  Suspending an organizer withdraws theirs. Either ends that organizer's searches for cover, for good.
- Group names that differ only in capitals or spacing are one group, as with headings, also where the
  desk counts a volunteer's groups. A new spelling is saved as typed, and its organizer stays waiting,
  approved or suspended. Leaving out the space between two words makes another name.
- An organizer who names another group needs a new approval. Meanwhile their requests stand, and their
  canceled jobs stay on the desk, but nobody can be asked to cover them.
- A coordinator can load and remove the sample town, and answers for its people, who can't sign in.
  Real and made-up volunteers never cover for each other.
