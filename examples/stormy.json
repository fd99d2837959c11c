{
  "shifts": [
    {"id": "mon-early", "date": "2027-01-11", "from": "06:00", "to": "14:00", "holder": "ann"},
    {"id": "mon-late",  "date": "2027-01-11", "from": "14:00", "to": "22:00", "holder": "dev", "skills": ["keys"]},
    {"id": "tue-early", "date": "2027-01-12", "from": "06:00", "to": "14:00", "holder": "bo"},
    {"id": "wed-late",  "date": "2027-01-13", "from": "14:00", "to": "22:00", "holder": "cy"},
    {"id": "thu-early", "date": "2027-01-14", "from": "06:00", "to": "14:00", "holder": "eve"},
    {"id": "fri-short", "date": "2027-01-15", "from": "10:00", "to": "14:00", "holder": "eve"},
    {"id": "sat-long",  "date": "2027-01-16", "from": "08:00", "to": "18:00", "holder": "fay"},
    {"id": "sun-short", "date": "2027-01-17", "from": "10:00", "to": "16:00", "holder": "bo"}
  ],
  "people": [
    {"name": "ann", "rest_minutes": 660, "weekly_minutes": 2400,
     "offers": [{"gives": "mon-early", "accepts": ["tue-early"]}]},
    {"name": "bo", "rest_minutes": 660, "weekly_minutes": 1200,
     "offers": [{"gives": "tue-early", "accepts": ["wed-late"]},
                {"gives": "sun-short", "accepts": ["sat-long"]}]},
    {"name": "cy", "skills": ["keys"], "rest_minutes": 660, "weekly_minutes": 2400,
     "offers": [{"gives": "wed-late", "accepts": ["mon-early", "mon-late"]}]},
    {"name": "dev", "skills": ["keys"], "rest_minutes": 660, "weekly_minutes": 2400,
     "offers": [{"gives": "mon-late", "accepts": ["thu-early"]}]},
    {"name": "eve", "rest_minutes": 660, "weekly_minutes": 780,
     "offers": [{"gives": "thu-early", "accepts": ["wed-late"]},
                {"gives": "fri-short", "accepts": ["mon-late", "tue-early"]}]},
    {"name": "fay", "rest_minutes": 660, "weekly_minutes": 2400,
     "offers": [{"gives": "sat-long", "accepts": ["sun-short"]}],
     "outages": [{"kind": "crash", "from_seconds": 8, "until_seconds": 240}]}
  ],
  "network": {"min_delay_ms": 100, "max_delay_ms": 3000, "loss_percent": 15, "duplicate_percent": 10},
  "store_outages": [{"kind": "crash", "from_seconds": 20, "until_seconds": 35}],
  "seed": 1
}
