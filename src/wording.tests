fn shift_of(seconds: Int) -> Text {
  time_shift(FileTime.from_seconds(0), FileTime.from_seconds(seconds))
}

expect shift_of(1) == "under 2 seconds later"
expect shift_of(-2) == "2 seconds earlier"
expect shift_of(-3600) == "60 minutes earlier"
expect shift_of(86_400) == "1 day later"
expect shift_of(86_412) == "about 1 day later"

expect time_shift(FileTime.from_seconds(Int.max_value()), FileTime.from_seconds(Int.min_value()))
  == "about 213,503,982,334,601 days earlier"

expect evidence(:changed_mode(0o44, 0o4755), []) == "mode 044 became 4755"
expect evidence(:renamed(:folder("a/b", "")), []) == "a/b/ became ./"
expect evidence(:incomplete_night(0), ["mon", "tue", "wed"]) == "left out of the backup from tue"
