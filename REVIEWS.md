# Reviews

## January 8, 2027: the whole project, after moves were added (9ad475a)

**Tried on the built server:** strangers and the wrong members at the calls that move, cancel and
confirm; a repeated move; eight organizers moving jobs at once, onto one morning and past one allowance;
a kill and a restart; a mail relay that refuses for a while; odd text and dates; and 300 volunteers with
3,600 entries, 5,400 requests and 100 cancellations. There the cover list took 0.6 s, and the other calls
that were timed took under 0.1 s.

**Tried in scenes, with the page:** moving twice; a move under an open dialog or a double click; late,
lost and repeated answers; cover that meets moves, appeals and more cancellations; and the gaps that
README.md and NOTES.md name. Nothing broke the rules on hours or the three rules for moves.

Below, everyone but Omar and Pia drives a van and gives 20 hours. Those two are approved for the Food
Bank. Jobs are on March 13, from 9 to 11 am, unless another time is given.

### Bugs, worst first

**1. The desk goes on looking for cover that has been found, and one job gets two drivers.**
- *Input:* Ana accepts Omar's job, and cancels. The coordinator asks Cy to cover it, and Omar asks Ben.
  Ben accepts, and then cancels too. Cy then accepts.
- *Right answer:* While Cy has yet to answer, the desk is waiting for Cy, and once Cy accepts, nothing
  needs cover. NOTES.md says that a job needs cover "until someone else accepts", and that "the
  coordinator asks one person at a time".
- *What it did:* Once Ben cancels, the desk shows nobody as asked, and offers Dee and Eve. It still does
  after Cy accepts, and Omar's list has the job both under "Booked" and under "The coordinator is looking
  for cover". When the coordinator asked Dee while Cy was waiting, both were able to accept, so each gave
  3 hours to a job for one.
- *Also seen:* Ana and Ben both accept. Ana cancels, the coordinator asks Cy, and Omar asks Dee. Ben
  cancels, and Cy and Dee accept. Omar has his two drivers, and the desk still wants a third.

**2. The desk offers someone who has already said no to that group for that time.**
- *Input:* Ana accepts Omar's job. Pia asks Ben for the same time, and he declines. Ana cancels.
- *Right answer:* The desk offers Cy, Dee and Eve. NOTES.md says that "nobody who has already said no to
  that group for any of that time is offered".
- *What it did:* It offers Ben too. The rule for an appeal's line says "that organizer", so the owner may
  prefer to change the words in NOTES.md.

### For the owner to decide
Each of these was seen, and breaks no written rule, but could hurt someone.
- **Withdrawing a replacement ends the search, with no warning.** Ana cancels, and Omar asks Ben. Cover
  can't be moved until it's accepted, so to change anything he has to withdraw it. The job then leaves the
  desk with nobody on it. The dialog only says that Ben will be told.
- **Late mail can end on the wrong date.** The relay refused the mail about one move for 20 seconds. Omar
  moved the job again, and Ana was mailed and accepted. Five minutes later the first mail came, so her
  newest one gave a "New time" that was a day early.
- **A repeat can't all be moved in one day.** After asking for four weekly dates, Omar could move two, and
  was then told to "ask someone else, or try tomorrow". The other two stayed accepted at the old time.
- **A job that's moved onto a cancellation doesn't cover it** (open in NOTES.md). Ben accepted Ana's
  canceled time that way, and the desk still offered three more drivers.
- **Two replacements can count for the same job.** With 9 to 11 and 9 to 12 both canceled, Omar asked two
  people for 9 to 12. Both accepted, and 9 to 11 stayed on the desk.
- **Someone who is over their allowance can't be put back an hour** (open in NOTES.md). The job stays
  accepted for a time that the group no longer wants.
- **A job can be moved after its volunteer has set out,** as at 8:55 for a 9:00 start and half an hour's
  travel. They're only told by mail, and can't count the journey.
- **An appeal with no tries left is short for good.** After three appeals for all five drivers in a day, a
  fourth, for March 20, asked nobody. It still hadn't two days later, though all five were free.
- **An organizer who is approved for a new group still asks in the old one's name.** Once Omar was approved
  for the Scouts, his older appeal asked Ben, and a move asked Ana, both for the Food Bank.
- **A slip in confirming time can't be mended.** Ana confirmed 11 hours for 3, and a second try was
  refused, so 8 hours of her month are lost unless she raises her allowance.
- **The sample town hides a skill that rests on one real person.** With one real driver, loading it took
  "Van driving" off that list, though made-up people can't cover for her.
- **An allowance can be measured in one sitting,** which the owner has accepted. Three repeats found that
  it was 13 hours.
