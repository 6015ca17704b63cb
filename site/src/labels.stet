// How buttons, fields and questions name a job.
import time
import ../../share/dates

// "Van driving on Sat, Mar 13"
pub fn job(skill: Str, date: time.Date) -> Text { "{skill} on {dates.short(date)}" }
