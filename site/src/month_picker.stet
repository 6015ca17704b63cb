import icons { Icon }
import time { YearMonth }
import ../../share/dates

// A month's name, between the buttons that go to its neighbors.
pub view MonthPicker(month: YearMonth, on.change: YearMonth?) {
  <div class="month-picker">
    <button
      class="ghost icon"
      aria-label="Previous month"
      on.click={on.change(month.plus_months(-1))}
    >
      <Icon name={icons.chevron_left}/>
    </button>
    <h2>"{dates.month_name(month.first_day())} {month.year}"</h2>
    <button class="ghost icon" aria-label="Next month" on.click={on.change(month.plus_months(1))}>
      <Icon name={icons.chevron_right}/>
    </button>
  </div>
}
