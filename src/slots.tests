expect parse_time("9:30") == 570 and parse_time(" 14:05 ") == 845 and parse_time("24:00") == 1440

test "anything but a 24-hour time is refused" {
  expect parse_time(each("", "9", "9:5", "9:60", "24:01", "-1:00", "009:00", "9:30 pm", ":30"))
    is none
}

test "a time reads back as it's written" (minute: Minute) {
  expect parse_time(time_text(minute)) == minute
}

test "a span has a length, and ends by midnight" {
  expect Span.lasting(1410, 30) == Span { start: 1410, end: 1440 }
  expect Span.lasting(1410, each(31, 0, -5, Int.max_value())) is none
}
