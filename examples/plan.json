{
  "start": "2027-05-23T05:30:00Z",
  "arrival": "2027-05-23T06:00:00Z",
  "turnaround": "2027-05-23T07:15:00Z",
  "need": { "stations": 3, "minutes": 20, "satellites": 5 },
  "stations": [
    { "name": "Glacier", "direction": "N", "battery_minutes": 90, "warmup_minutes": 5 },
    { "name": "Monastery", "direction": "SW", "battery_minutes": 120, "warmup_minutes": 3 },
    { "name": "High Pass", "direction": "E", "battery_minutes": 60, "warmup_minutes": 8 },
    { "name": "Moraine", "direction": "N", "battery_minutes": 60, "reserve": true },
    { "name": "Lake", "direction": "SE", "battery_minutes": 45, "warmup_minutes": 4, "reserve": true }
  ]
}
