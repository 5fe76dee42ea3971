// Times to the minute. Every limit is measured in UTC, and offsets only say what local clocks show.
import time

pub const minutes_per_day = 24 * 60

// Minutes since 1970 in UTC. The range holds the years 0 to 9999.
pub type Minute = Int where -5_000_000_000 <= it <= 5_000_000_000

// How many minutes local clocks are ahead of UTC.
pub type Offset = time.Offset

pub const expected = "must be a time with its offset from UTC, as in 2027-03-01T06:30+01:00"

// Reads a time such as 2027-03-01T06:30+01:00 or 2027-03-01 05:30:00Z. It has to have an offset,
// because a guess at one would make duties and rests look longer or shorter than they are.
pub fn parse(text: Str) -> (Minute, Offset)? {
  date = try text.slice(0, 10)
  time_of_day = try text.slice(11, 16)
  zone = (try text.slice(16, text.size)).trim_prefix(":00")
  if text[10] is not ('T' | ' ') { return none }

  (stamp, offset) = time.Timestamp.parse_zoned("{date}T{time_of_day}:00{zone}") catch _ {
    return none
  }

  // A year is spare at each end, so that report and release times can be printed too.
  if date.starts_with("0000") or date.starts_with("9999") { return none }

  (seconds, nanoseconds) = stamp.to_parts()
  if nanoseconds != 0 { return none }
  (try Minute.of(seconds.floor_div(60)), offset)
}

// What local clocks show, as in 2027-03-01 06:30.
pub fn local_text(minute: Int, offset: Int) -> Text {
  moment = Moment.from_seconds((minute + offset) * 60)
  time_of_day = time.time_of_day(moment)
  "{time.date(moment)} {time_of_day.hour.zero_pad(2)}:{time_of_day.minute.zero_pad(2)}"
}

// The same with its offset, as `parse` reads it.
pub fn offset_text(minute: Int, offset: Int) -> Text {
  sign = if offset < 0 { "-" } else { "+" }
  ahead = length_text(offset.abs()).pad_start(5, '0')
  "{local_text(minute, offset).replace(" ", "T")}{sign}{ahead}"
}

// Hours and minutes, as in 31:05.
pub fn length_text(minutes: Size) -> Text { "{minutes / 60}:{(minutes % 60).zero_pad(2)}" }
