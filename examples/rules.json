{
  "bases": ["AMS", "CPH"],
  "connection": {"min_minutes": 30, "min_minutes_at": {"LHR": 45}, "max_minutes": 240},
  "duty": {
    "report_minutes": 60,
    "release_minutes": 15,
    "max_minutes": 750,
    "shorter": [{"reporting_from": "17:00", "before": "05:00", "max_minutes": 660}],
    "max_flying_minutes": 480,
    "max_flights": 5
  },
  "rest": {"min_minutes": 600, "max_minutes": 2160, "at_least_previous_duty": true},
  "trip": {"max_minutes": 5760, "max_duties": 4, "max_flying_minutes": 1680},
  "pay": {
    "per_hour": 300,
    "ride_percent": 50,
    "min_minutes_per_duty": 240,
    "duty_percent": 50,
    "away_percent": 25
  },
  "expenses": {
    "hotel_night": 450,
    "hotel_night_at": {"LHR": 700},
    "ride": 200,
    "allowance_per_hour": 12.50
  },
  "time_zones": {
    "AMS": "Europe/Amsterdam",
    "CPH": "Europe/Copenhagen",
    "LHR": "Europe/London",
    "LIS": "Europe/Lisbon",
    "MAD": "Europe/Madrid",
    "OSL": "Europe/Oslo"
  }
}
