{
  "shifts": [
    {"id": "mon", "date": "2027-01-11", "from": "09:00", "to": "17:00", "holder": "ann"},
    {"id": "tue", "date": "2027-01-12", "from": "09:00", "to": "17:00", "holder": "bo", "skills": ["till"]},
    {"id": "wed", "date": "2027-01-13", "from": "22:00", "to": "06:00", "holder": "cy"}
  ],
  "people": [
    {"name": "ann", "skills": ["till"], "rest_minutes": 660, "weekly_minutes": 2400,
     "offers": [{"gives": "mon", "accepts": ["tue"]}]},
    {"name": "bo", "skills": ["till"], "rest_minutes": 660, "weekly_minutes": 2400,
     "offers": [{"gives": "tue", "accepts": ["wed"]}]},
    {"name": "cy", "rest_minutes": 660, "weekly_minutes": 1200,
     "offers": [{"gives": "wed", "accepts": ["mon"]}]}
  ]
}
