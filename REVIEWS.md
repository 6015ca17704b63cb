# Reviews

Five of these findings have since been fixed: two drivers for one job, late mail, a request under the
wrong heading, the order of names, and a second tap on "Accept". A no counts for the organizer who asked
and not for their group, and NOTES.md now says so. The rest stand.

## January 8, 2027: the whole project, after moves were added (9ad475a)

**Tried on the built server:** strangers and the wrong members at the calls that move, cancel and
confirm; a repeated move; eight organizers moving jobs at once, onto one morning and past one allowance;
a kill and a restart; a mail relay that refuses for a while; odd text and dates; and 300 volunteers with
3,600 entries, 5,400 requests and 100 cancellations. There the cover list took 0.6 s, and the other calls
that were timed took under 0.1 s.

**Tried in scenes, with the page:** moving twice; a move under an open dialog or a double click; late,
lost and repeated answers; cover that meets moves, appeals and more cancellations; and the gaps that
README.md and NOTES.md name. Nothing broke the rules on hours or the three rules for moves.

Below, everyone but Omar and Pia drives a van and gives 20 hours. Those two are approved for the Food
Bank. Jobs are on March 13, from 9 to 11 am, unless another time is given.

### Bugs, worst first

**1. The desk goes on looking for cover that has been found, and one job gets two drivers.**
- *Input:* Ana accepts Omar's job, and cancels. The coordinator asks Cy to cover it, and Omar asks Ben.
  Ben accepts, and then cancels too. Cy then accepts.
- *Right answer:* While Cy has yet to answer, the desk is waiting for Cy, and once Cy accepts, nothing
  needs cover. NOTES.md says that a job needs cover "until someone else accepts", and that "the
  coordinator asks one person at a time".
- *What it did:* Once Ben cancels, the desk shows nobody as asked, and offers Dee and Eve. It still does
  after Cy accepts, and Omar's list has the job both under "Booked" and under "The coordinator is looking
  for cover". When the coordinator asked Dee while Cy was waiting, both were able to accept, so each gave
  3 hours to a job for one.
- *Also seen:* Ana and Ben both accept. Ana cancels, the coordinator asks Cy, and Omar asks Dee. Ben
  cancels, and Cy and Dee accept. Omar has his two drivers, and the desk still wants a third.

**2. The desk offers someone who has already said no to that group for that time.**
- *Input:* Ana accepts Omar's job. Pia asks Ben for the same time, and he declines. Ana cancels.
- *Right answer:* The desk offers Cy, Dee and Eve. NOTES.md says that "nobody who has already said no to
  that group for any of that time is offered".
- *What it did:* It offers Ben too. The rule for an appeal's line says "that organizer", so the owner may
  prefer to change the words in NOTES.md.

### For the owner to decide
Each of these was seen, and breaks no written rule, but could hurt someone.
- **Withdrawing a replacement ends the search, with no warning.** Ana cancels, and Omar asks Ben. Cover
  can't be moved until it's accepted, so to change anything he has to withdraw it. The job then leaves the
  desk with nobody on it. The dialog only says that Ben will be told.
- **Late mail can end on the wrong date.** The relay refused the mail about one move for 20 seconds. Omar
  moved the job again, and Ana was mailed and accepted. Five minutes later the first mail came, so her
  newest one gave a "New time" that was a day early.
- **A repeat can't all be moved in one day.** After asking for four weekly dates, Omar could move two, and
  was then told to "ask someone else, or try tomorrow". The other two stayed accepted at the old time.
- **A job that's moved onto a cancellation doesn't cover it** (open in NOTES.md). Ben accepted Ana's
  canceled time that way, and the desk still offered three more drivers.
- **Two replacements can count for the same job.** With 9 to 11 and 9 to 12 both canceled, Omar asked two
  people for 9 to 12. Both accepted, and 9 to 11 stayed on the desk.
- **Someone who is over their allowance can't be put back an hour** (open in NOTES.md). The job stays
  accepted for a time that the group no longer wants.
- **A job can be moved after its volunteer has set out,** as at 8:55 for a 9:00 start and half an hour's
  travel. They're only told by mail, and can't count the journey.
- **An appeal with no tries left is short for good.** After three appeals for all five drivers in a day, a
  fourth, for March 20, asked nobody. It still hadn't two days later, though all five were free.
- **An organizer who is approved for a new group still asks in the old one's name.** Once Omar was approved
  for the Scouts, his older appeal asked Ben, and a move asked Ana, both for the Food Bank.
- **A slip in confirming time can't be mended.** Ana confirmed 11 hours for 3, and a second try was
  refused, so 8 hours of her month are lost unless she raises her allowance.
- **The sample town hides a skill that rests on one real person.** With one real driver, loading it took
  "Van driving" off that list, though made-up people can't cover for her.
- **An allowance can be measured in one sitting,** which the owner has accepted. Three repeats found that
  it was 13 hours.

## January 8, 2027: a second look, where the first didn't go (6a6d65d)

The code is the same as in the review above, so its two bugs stand. I didn't try them again.

**Tried on the built server:** upgrading from data that three earlier releases saved, with an old page
still open; a data file cut short or missing, a linked data folder, and a second server on the same data;
a relay that refuses or defers one address among good ones; and odd addresses, names and places.

**Tried in Chromium:** double clicks, double taps and a held Enter; a new request arriving under a
finger; typing a date; a phone's width; and 300 volunteers with 3,600 entries, 1,800 requests and 100
cancellations. There the desk took 7 s to open and 3 s to show an "Ask", and the other screens that were
timed took under 2.5 s.

**Tried in scenes:** invitations, roles and disabling; a session that ends over an open form; two tabs
saving one allowance; an entry that changes under a request; a server that's down over an appeal's
deadlines; odd dates in the address bar; and loading and removing the sample town on 62 days running.
Nothing broke the rules on hours or privacy. I didn't try `stet release`, Docker or a backup.

### Bugs, worst first

**1. A request can be saved under a heading that its organizer didn't ask for.**
- *Input:* Omar presses "Request" on Vera's "Van driving" entry, and fills in the form. Meanwhile she
  edits that entry's skill to "First aid". A minute later, with "Van driving" still at the top of his
  form, he sends it.
- *Right answer:* It's refused, as it is when the entry has been removed, since she no longer offers what
  he asked for. README.md says that a request is saved "with the heading, place and duty that they gave".
- *What it did:* It said "Your request has gone to vera", and saved a request for First aid. Her mail and
  her diary both said First aid, beside his duty of "Drive boxes".

**2. Names that start with an accent or a small letter come after Z, and so lose their turn.**
- *Input:* Ángel Ruiz, ben cole, Cy Dunn and Zoe Young drive vans, and none has been asked. Omar opens the
  directory, and then appeals for two drivers.
- *Right answer:* They're listed in that order, and the appeal asks Ángel and ben. NOTES.md says that
  "those never asked come first, by name".
- *What it did:* It listed Cy, Zoe, ben and Ángel, and the appeal asked Cy and Zoe.

**3. After an upgrade, a search for cover that a suspension ended can come back.** This needs data from a
release before ece89d0. I saw it with 8bd5d13 and 896ef13, and not with 97540e9 or with new data.
- *Input:* On the old release, Ana accepts Pia's job and cancels, and the coordinator suspends Pia. After
  the upgrade, the coordinator approves Pia again.
- *Right answer:* Nothing of Pia's needs cover. NOTES.md says that suspending "ends that organizer's
  searches for cover, for good".
- *What it did:* The job was back on the desk, and Pia's list had it as needing cover.

**4. A phone number that's too long is refused for being too short.**
- *Input:* A volunteer gives their phone as `555-0100 (home), 555-0101 (work)`.
- *Right answer:* It's saved, or they're told that it's too long. It has 14 digits.
- *What it did:* It said "Enter a phone number with at least 7 digits."

### For the owner to decide
Each of these was seen, and breaks no written rule, but could hurt someone.
- **A second tap on "Accept" accepts the next job too.** On a phone, the next request slides under the
  finger. Taps 0.5 or 0.7 s apart accepted two jobs every time, with no question asked. Quicker taps and
  double clicks accepted one.
- **A volunteer isn't told when the coordinator cancels their job.** That goes for canceling from their
  diary, and for disabling their account. Only the organizer is mailed, so after a slip the volunteer
  could still turn up.
- **Disabling someone by mistake counts as their no.** Once Vera was enabled again, her diary said
  "Canceled by the volunteer", and the desk wouldn't offer her for her own job.
- **The diary hides tomorrow's job at the end of a month.** On the evening of March 31, with a job accepted
  for April 1, it only said "Nothing is coming up in March."
- **The mail that asks someone doesn't say how long they have.** It only says that the request "will
  expire". That can be three days, a day for an appeal, or as little as an hour.
- **A real appeal can wait on made-up people, and doesn't say so.** With the sample town loaded and no real
  driver, Omar's list showed Dale and Tom as waiting, with none of the directory's † marks.
- **A heading's capitals can't be mended by editing it.** The only person under "Cpr training" changed it
  to "CPR training". The save was taken, and the heading stayed as it was.
- **A suspended organizer can put themselves back under "Organizers to approve",** by naming another group
  and then the old one. The desk shows them as it does a new applicant, with no sign of the suspension.
