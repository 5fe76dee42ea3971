import ./samples { at, ride, trip, usual_rules, work }
import ./zones { TimeZone }

fn with_amsterdam_zone() -> Rules {
  var rules = usual_rules()
  rules.time_zones["AMS"] = TimeZone.read("Europe/Amsterdam") else panic("that's a zone")
  rules
}

test "each leg is saved by its airports' zones, or else by its written offsets" {
  var out = ride("AMS", "YYT", at(0, 800), 300)
  (out.flight.number, out.flight.to_offset) = ("A,1", -210)
  trips = [Trip { ..trip([[out], [work("YYT", "AMS", at(1, 800), 300)]]), number: 1234 }]
  expect write(trips, with_amsterdam_zone()) == """
    trip,duty,role,flight,from,to,departs,arrives
    1234,1,ride,"A,1",AMS,YYT,1970-01-01T09:00+01:00,1970-01-01T09:30-03:30
    1234,2,work,YYT1920,YYT,AMS,1970-01-02T08:00+00:00,1970-01-02T14:00+01:00\n
    """
}
