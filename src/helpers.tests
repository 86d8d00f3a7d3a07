import time { Date }

pub fn january(day: Int) -> Date { Date.of(2027, 1, day) else panic("January has no day {day}") }
