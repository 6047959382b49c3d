import ./common_holidays { Common }
import ./fixtures { family }

test "a new holiday goes above longer ones, and an edited one stays where it is" {
  var ours = Plan { agreement: family(), next_id: 3 }
  for common in [Common.winter_break, :christmas, :easter] {
    save_holiday(edit ours, common.holiday())
  }

  var christmas = copy ours.agreement.holidays[0]
  christmas.timing.nights = 30
  save_holiday(edit ours, christmas)
  expect ours.agreement.holidays.map(it => "{it.name} {it.timing.nights}")
    == ["Christmas 30", "Easter 3", "Winter break 14"]
}
