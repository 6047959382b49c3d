import ./agreement { Agreement, moved_to }
import ./fixtures { family, march, march_holiday, moves_of, swap_of }

const month = days.whole_month(2027, 3)

fn restore_in_march(agreed: Agreement, proposed: Moves, today: Int = 0) -> Moves? {
  in_order = month.nights().filter_map(night => Night.of(night))
  restore(timeline.of_all(agreed, month), proposed, month, march(today), in_order)
}

fn days_given(moves: Moves?, child: Int, home: Home) -> List<Int> {
  found = moves else panic("no make-up nights were found")
  days.between(1, 31).nights().filter(day => moved_to(found, child, march(day)) == home)
}

test "make-up nights pass over holidays, agreed swaps and the past" {
  var agreed = family()
  proposed = moves_of([1], march(2), march(3), :b)
  expect days_given(restore_in_march(agreed, proposed), 1, :a) == [8, 9]
  agreed.holidays.push(march_holiday("Sam's birthday", 9, 1, :always(:b)))
  agreed.swaps.push(swap_of(moves_of([1], march(11), march(11), :b)))
  expect days_given(restore_in_march(agreed, proposed, today: 8), 1, :a) == [10, 12]
  expect days_given(restore_in_march(agreed, proposed), 2, :a) == []
}

test "children can be owed nights in opposite directions" {
  var proposed = moves_of([1], march(2), march(2), :b)
  proposed[(2, march(8))] = :a
  expect days_given(restore_in_march(family(), proposed), 1, :a) == [8]
  expect days_given(restore_in_march(family(), proposed), 2, :b) == [1]
}

test "nights are found whenever there are enough, and half a make-up is never offered" {
  (owed, today) = (each(1..=7), each(20..=29))
  sams_left = [22, 23, 24, 25, 26, 27, 28].count(day => day > today)
  found = restore_in_march(family(), moves_of([1, 2], march(1), march(owed), :b), today: today)
  expect (found is none) == (sams_left < owed)
}
