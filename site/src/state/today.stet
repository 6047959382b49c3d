import locale
import ../rules/days { Night }

pub var night = read_clock()

fn read_clock() -> Night {
  date = locale.local_date(Clock.now()) else panic("the device's clock has no date")
  date.day_number()
}

// A calendar is often left open overnight.
task follow_the_clock {
  loop {
    await sleep(1m)
    @night = read_clock()
  }
}
