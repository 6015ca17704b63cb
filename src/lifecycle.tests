import server/private_rows { Private }
import ./appeals
import ./entry { Entry, Offer }
import ./openings
import ./organizer { Application, Organizer }
import ./volunteer { Limits, Volunteer }
import ./helpers/calendar { march }
import ./helpers/values { request_for }

// This happens if the job that expires requests runs late, which a scene can't arrange.
test "a request that's overdue when its appeal is canceled isn't passed on" {
  var db = State {}
  application = Application { group: "Food Bank", phone: "555-0199" }
  db.organizers.put("omar", Organizer { application, email: "", standing: :approved })
  for volunteer_id in ["vera", "walt"] {
    offer = Offer { skill: "Driving", description: "A van" }
    db.volunteers.put(volunteer_id, Volunteer {})
    db.limits.put(volunteer_id, Private(volunteer_id, Limits { allowance: 20 }))
    db.entries.put(volunteer_id, Entry { volunteer_id, offer })
  }

  var tx = saved_state.fake_tx("omar", Clock.now())
  id = appeals.start(edit db, edit tx, openings.of_booking(request_for(march(13), 9, 11)), 1)

  var late = saved_state.fake_tx("omar", Clock.now() + 25h)
  is_canceled = each(true, false)
  if is_canceled { cancel_appeal(edit db, edit late, id) }
  advance(edit db, edit late, db.bookings.all().keys()[0], :expired)
  expect db.bookings.size() == if is_canceled { 1 } else { 2 }
}
