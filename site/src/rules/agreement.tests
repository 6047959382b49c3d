import ./fixtures { family, march, march_holiday, moves_of }

fn first_fortnight(agreement: Agreement, child: Int = 0) -> Text {
  List
    .filled_by(14, i => "{agreement.place(agreement.children[child], march(i + 1)).home.name}")
    .join("")
}

test "the pattern carries on after a holiday as if there had been none" {
  var agreement = family()
  expect first_fortnight(agreement) == "aaaaaaabbbbbbb"
  agreement.holidays.push(march_holiday("Trip", 3, 3, :always(:b)))
  expect first_fortnight(agreement) == "aabbbaabbbbbbb"
}

test "an earlier holiday wins, unless it leaves the nights as usual" {
  var agreement = family()
  agreement.holidays = [
    march_holiday("Teachers' day", 3, 1, :as_usual),
    march_holiday("Birthday", 4, 1, :always(:a)),
    march_holiday("Break", 2, 4, :always(:b)),
  ]
  expect first_fortnight(agreement) == "abbabaabbbbbbb"
  expect agreement.holiday_on(1, march(3))?.name == "Break"
  expect agreement.holiday_on(1, march(4))?.name == "Birthday"
}

test "the latest swap wins over earlier swaps and holidays, for its own children" {
  var agreement = family()
  agreement.holidays.push(march_holiday("Break", 1, 4, :always(:a)))
  agreement.swaps = [
    Swap { id: 3, title: "", moves: moves_of([1], march(2), march(6), :b), agreed_on: march(1) },
    Swap { id: 4, title: "", moves: moves_of([1], march(5), march(5), :a), agreed_on: march(1) },
  ]
  expect first_fortnight(agreement) == "abbbababbbbbbb"
  expect first_fortnight(agreement, child: 1) == "aaaaaaabbbbbbb"
}

test "school is open on weekdays that no break closes" {
  var agreement = family()
  agreement.holidays = [
    march_holiday("Teachers' day", 2, 1, :as_usual),
    Holiday { ..march_holiday("Birthday", 4, 1, :always(:b)), school: :open },
  ]
  mia = agreement.children[0]
  expect List.filled_by(7, i => i + 1).filter(day => agreement.is_school_day(mia, march(day)))
    == [1, 3, 4, 5]
  expect not agreement.is_school_day(Child { ..mia, goes_to_school: false }, march(1))
}

test "one child's day off leaves a sibling at school" {
  var agreement = family()
  agreement.holidays.push(Holiday { ..march_holiday("Trip", 2, 1, :as_usual), only: 2 })
  expect agreement.children.map(it => agreement.is_school_day(it, march(2))) == [true, false]
}
