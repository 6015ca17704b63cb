// The fields that the dialogs for a request, an appeal and a move share.
import time
import ../../share/dates
import ../../share/hours
import ../../share/slot
import ./layout { Field }

pub view WhenFields(date: time.Date?, start: Int = 9 * 60, end: Int = 11 * 60) {
  <div class="side-by-side">
    <Field label="Date" name="date" type="date" value={date.map(day => "{day}")} required/>
    <TimeField label="From" name="start" value="{start}"/>
    <TimeField label="Until" name="end" value="{end}"/>
  </div>
}

pub view WhatFields() {
  <Field label="Where" name="place" required/>
  <div>
    <label>"What needs doing" <textarea name="duty" rows="3" required></textarea></label>
  </div>
}

view TimeField(label: Str, ...select) {
  <div>
    <label>
      {label}
      <select ...>
        for quarter in slot.earliest / hours.step..=slot.latest / hours.step {
          <option value={quarter * hours.step}>{dates.clock(quarter * hours.step)}</option>
        }
      </select>
    </label>
  </div>
}
