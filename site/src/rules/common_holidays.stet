// Starting points for the holidays that agreements most often name. Every part can be changed.
import ./holiday { Holiday, School, Sharing }
import ./timing { Anchor, Length, Offset, Timing }

pub table Common | label: Str | anchor: Anchor | offset: Offset | nights: Length | sharing: Sharing
    | school: School {
  winter_break | "Winter break"   | :date(12, 20)                    | 0  | 14 | :halves(:a)    | :closed
  spring_break | "Spring break"   | :weekday(:second, :friday, 4)    | 0  | 10 | :alternate(:b) | :closes_after
  summer_break | "Summer break"   | :weekday(:last, :friday, 6)      | 0  | 59 | :as_usual      | :closes_after
  summer_trips | "Summer trips"   | :weekday(:second, :monday, 7)    | 0  | 28 | :halves(:a)    | :closed
  christmas    | "Christmas"      | :date(12, 24)                    | 0  | 2  | :alternate(:a) | :closed
  new_year     | "New Year's Eve" | :date(12, 31)                    | 0  | 1  | :alternate(:b) | :closed
  easter       | "Easter"         | :easter                          | -2 | 3  | :alternate(:a) | :closed
  thanksgiving | "Thanksgiving"   | :weekday(:fourth, :thursday, 11) | -1 | 5  | :alternate(:b) | :closes_after
  mothers_day  | "Mother's Day"   | :weekday(:second, :sunday, 5)    | -1 | 2  | :always(:a)    | :open
  fathers_day  | "Father's Day"   | :weekday(:third, :sunday, 6)     | -1 | 2  | :always(:b)    | :open
}

pub fn Common.holiday(self) -> Holiday {
  timing = Timing { anchor: @anchor, offset: @offset, nights: @nights }
  Holiday { name: @label, timing, sharing: @sharing, school: @school }
}
