// One month, laid out as the calendar draws it.
import ./days { Span }
import ./handover
import ./pattern { Home }
import ./timeline { Timeline }

// A child's night. `proposed` is the other home, if the proposal would move them there.
pub data Lane {
  key child: Int,
  name: Text,
  home: Home,
  proposed: Home?,
  is_swapped: Bool,
  starts_stay: Bool,
  ends_stay: Bool,
}

pub data Cell {
  key night: days.Night,
  lanes: List<Lane>,
  holidays: List<Text>,
  // The children who have a later pattern that begins this night.
  new_patterns: List<Text>,
  // The parents who collect a child from school.
  collectors: List<Home>,
  is_apart: Bool,
  has_new_handover: Bool,
}

pub fn cell(agreed: [Timeline], proposed: [Timeline], night: days.Night) -> Cell {
  var holidays = List<Text>(), lanes = List<Lane>(), has_new_handover = false
  for i, child in agreed {
    lanes.push(lane(child, proposed[i], night))
    if child.at(night).holiday is some(name) and not holidays.has(name) { holidays.push(name) }
    if handover.arrival(proposed[i], night) is some(to) and handover.arrival(child, night) != to {
      has_new_handover = true
    }
  }

  collectors = Home.all.filter(
    parent => agreed.any(child => child.at(night).is_school_day and child.home(night) == parent)
  )
  Cell {
    night,
    lanes,
    holidays,
    new_patterns: agreed.filter_map(child => if child.at(night).begins_pattern {
      child.name
    } else {
      none
    }),
    collectors,
    is_apart: timeline.are_apart(agreed, night),
    has_new_handover,
  }
}

fn lane(agreed: Timeline, proposed: Timeline, night: Int) -> Lane {
  home = agreed.home(night)
  Lane {
    child: agreed.child,
    name: agreed.name,
    home,
    proposed: if proposed.home(night) == home { none } else { home.other() },
    is_swapped: agreed.at(night).layer == :swap,
    starts_stay: agreed.home(night - 1) != home or proposed.home(night - 1) != proposed.home(night),
    ends_stay: agreed.home(night + 1) != home or proposed.home(night + 1) != proposed.home(night),
  }
}

// Nights in a row that one holiday gives to one parent, or to neither if it only closes the school.
pub data HolidayRun { name: Text, home: Home?, span: Span }

pub fn holiday_runs(agreed: [Timeline], month: Span) -> List<HolidayRun> {
  var nights = Map<(Text, Home?), List<Int>>()
  for night in month.nights() {
    for child in agreed {
      entry = child.at(night)
      name = entry.holiday else continue
      home: Home? = if entry.is_plain_break { none } else { entry.home }
      edit found = nights.get_or_insert((name, home), [])
      if found.last() != night { found.push(night) }
    }
  }

  var runs = List<HolidayRun>()
  for key, found in nights {
    for span in days.runs_of(found) { runs.push(HolidayRun { name: key.0, home: key.1, span }) }
  }

  runs.sorted_by(run => run.span.first)
}
