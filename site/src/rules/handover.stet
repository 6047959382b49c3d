// A child is handed over on each day that they wake in one home and go to bed in the other.
import ./days { Span }
import ./pattern { Home }
import ./timeline { Timeline }

// At school, one parent drops off in the morning and `to` collects, so the two needn't meet.
// Children who move together share one handover.
pub data Handover { day: Int, to: Home, is_at_school: Bool, children: List<Text> }

pub fn arrival(timeline: Timeline, day: Int) -> Home? {
  if timeline.home(day) == timeline.home(day - 1) { none } else { timeline.home(day) }
}

// The timelines have to include the night before `period`.
pub fn during(timelines: [Timeline], period: Span) -> List<Handover> {
  only_in(timelines, [], period)
}

// The handovers that children have in `these` timelines, and don't have in `those`.
pub fn only_in(these: [Timeline], those: [Timeline], period: Span) -> List<Handover> {
  var groups = Map<(Int, Home, Bool), List<Text>>()
  for day in period.nights() {
    for timeline in these {
      to = arrival(timeline, day) else continue
      if those.any(other => other.child == timeline.child and arrival(other, day) == to) {
        continue
      }

      groups.get_or_insert((day, to, timeline.at(day).is_school_day), []).push(timeline.name)
    }
  }

  groups.map((key, children) => Handover { day: key.0, to: key.1, is_at_school: key.2, children })
}
