{
  "first_day": "2027-07-05",
  "well": 1600,
  "fields": [
    {
      "name": "Home Place",
      "acres": 120,
      "flow": 800,
      "usual_speed": 72,
      "first_bearing": 0,
      "first_percent": 80,
      "thirsty_below": 50,
      "capacities": [5.0, 5.0, 5.0, 5.0, 5.0, 5.0, 5.0, 5.0, 5.0, 5.0, 5.0, 5.0, 5.0, 5.0, 5.0, 5.0, 5.0, 5.0, 5.0, 5.0, 5.0, 5.0, 5.0, 5.0, 5.0, 5.0, 5.0, 5.0, 5.0, 5.0, 5.0, 5.0, 5.0, 5.0, 5.0, 5.0],
      "shifts": {
        "2027-07-05": {"speed": 72, "from": 0, "to": 24},
        "2027-07-06": {"speed": 72, "from": 0, "to": 24},
        "2027-07-07": {"speed": 72, "from": 0, "to": 24},
        "2027-07-08": {"speed": 72, "from": 0, "to": 24},
        "2027-07-09": {"speed": 72, "from": 0, "to": 14}
      }
    },
    {
      "name": "Quail Run",
      "acres": 125,
      "flow": 750,
      "usual_speed": 60,
      "first_bearing": 200,
      "first_percent": 85,
      "thirsty_below": 50,
      "capacities": [4.2, 4.2, 4.2, 4.2, 2.8, 2.8, 2.8, 2.8, 4.2, 4.2, 4.2, 4.2, 4.2, 4.2, 4.2, 4.2, 4.2, 4.2, 4.2, 4.2, 4.2, 4.2, 4.2, 4.2, 4.2, 4.2, 4.2, 4.2, 4.2, 4.2, 4.2, 4.2, 4.2, 4.2, 4.2, 4.2],
      "shifts": {
        "2027-07-06": {"speed": 60, "from": 8, "to": 24},
        "2027-07-07": {"speed": 60, "from": 0, "to": 24},
        "2027-07-08": {"speed": 60, "from": 0, "to": 24},
        "2027-07-09": {"speed": 60, "from": 0, "to": 24},
        "2027-07-10": {"speed": 60, "from": 0, "to": 18}
      }
    },
    {
      "name": "Section 9",
      "acres": 60,
      "flow": 500,
      "usual_speed": 90,
      "first_bearing": 90,
      "first_percent": 88,
      "thirsty_below": 50,
      "capacities": [5.0, 5.0, 5.0, 5.0, 5.0, 5.0, 5.0, 5.0, 5.0, 5.0, 5.0, 5.0, 5.0, 5.0, 5.0, 5.0, 5.0, 5.0, 5.0, 5.0, 5.0, 5.0, 5.0, 5.0, 5.0, 5.0, 5.0, 5.0, 5.0, 5.0, 5.0, 5.0, 5.0, 5.0, 5.0, 5.0],
      "shifts": {}
    }
  ],
  "rain": {"2027-07-08": 0.4},
  "crop_use": {"2027-07-05": 0.18, "2027-07-09": 0.2, "2027-07-13": 0.22}
}
