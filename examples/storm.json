{
  "climbers": { "arrival": "2027-05-23T06:12:00Z", "known_at": "2027-05-23T05:45:00Z" },
  "summit": { "loss_percent": 30, "max_delay_seconds": 20 },
  "stations": {
    "Glacier": { "loss_percent": 20, "fails_at": "2027-05-23T06:19:30Z" },
    "Monastery": {
      "loss_percent": 40,
      "max_delay_seconds": 60,
      "sky_blocked": [{ "from": "2027-05-23T06:20:00Z", "to": "2027-05-23T06:21:40Z" }]
    },
    "High Pass": {
      "horizon_degrees": 20,
      "radio_down": [{ "from": "2027-05-23T06:14:00Z", "to": "2027-05-23T06:28:00Z" }]
    }
  }
}
