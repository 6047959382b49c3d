import ./fixtures { family, march, march_holiday }

test "siblings share a handover, which is at school unless that's closed" {
  var agreement = family()
  agreement.holidays.push(march_holiday("Teachers' day", 8, 1, :as_usual))
  timelines = timeline.of_all(agreement, days.between(march(0), march(14)))
  expect during(timelines, days.between(march(1), march(14))) == [
    Handover { day: march(1), to: :a, is_at_school: true, children: ["Mia", "Leo"] },
    Handover { day: march(8), to: :b, is_at_school: false, children: ["Mia", "Leo"] },
  ]
}

test "a child who isn't at school is handed over in person" {
  var agreement = family()
  agreement.children[1].goes_to_school = false
  timelines = timeline.of_all(agreement, days.between(march(0), march(7)))
  expect during(timelines, days.between(march(1), march(7))) == [
    Handover { day: march(1), to: :a, is_at_school: true, children: ["Mia"] },
    Handover { day: march(1), to: :a, is_at_school: false, children: ["Leo"] },
  ]
}
