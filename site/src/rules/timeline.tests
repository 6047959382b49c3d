import ./fixtures { family, in_march, march, march_holiday, moves_of }

test "overnights are counted within a period" {
  mia = of_all(family(), in_march(-30, 60))[0]
  expect mia.overnights(:a, in_march(1, 31)) == 17
  expect mia.overnights(:b, in_march(1, 31)) == 14
  expect mia.after(moves_of([1], march(31), march(32), :b)).overnights(:a, in_march(1, 31)) == 16
  expect mia.after(moves_of([2], march(31), march(32), :b)) == mia
}

test "a holiday joins the nights around it into one stretch, which counts in full" {
  var agreement = family()
  agreement.holidays.push(march_holiday("Break", 15, 7, :always(:b)))
  mia = of_all(agreement, in_march(-30, 60))[0]
  expect mia.longest_away(:a, in_march(1, 8)) == in_march(8, 28)
  expect mia.longest_away(:b, in_march(1, 31)) == in_march(1, 7)
  expect mia.longest_away(:b, in_march(8, 28)) is none
}

test "siblings are apart when any of them is in the other home" {
  moves = moves_of([2], march(7), march(9), :a)
  timelines = of_all(family(), in_march(1, 31)).map(it => it.after(moves))
  expect nights_apart(timelines, in_march(1, 31)) == [march(8), march(9)]
  expect nights_apart(timelines[1..], in_march(1, 31)) == []
  expect nights_apart([], in_march(1, 31)) == []
}

test "a stretch is followed for 130 nights beyond either end of the year" {
  var agreement = family()
  agreement.children[0].pattern.cycle = List.filled(7, Home.a)
  year = days.whole_year(2027)
  expect around(agreement, year)[0].longest_away(:b, year)
    == days.between(year.first - 130, year.last + 130)
}
