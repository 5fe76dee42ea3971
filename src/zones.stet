// An airport's time zone, from the copy of IANA's database that's built into the program.
import tzdata
import zone { Zone }

// The zone is shared, so that a copy of the rules doesn't copy every change of its clocks.
pub type TimeZone { name: Text, zone: Frozen<Zone> }

pub TimeZone is Shown {
  fn text(self) -> Text { @name }
}

pub TimeZone is FromText {
  misfit = "must be the IANA name of a time zone"

  fn read(name: Str) -> TimeZone? { TimeZone { name, zone: Frozen.of(try tzdata.load(name)) } }
}

// How many seconds the zone's clocks are ahead of UTC, at this minute since 1970.
pub fn TimeZone.seconds_ahead(self, minute: Int) -> Int {
  @zone.offset_at(Moment.from_seconds(minute * 60)).seconds
}
