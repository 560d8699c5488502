{
  "hours": "09:00-23:00",
  "rooms": {
    "Live Room": { "holds": 12 },
    "Studio A": { "holds": 6 },
    "Studio B": { "holds": 5 },
    "Studio C": { "holds": 6 },
    "Drum Booth": { "holds": 2 },
    "Recital Room": { "holds": 20 }
  },
  "wall_losses": {
    "Live Room": { "Studio A": 55, "Studio B": 70, "Drum Booth": 65, "Recital Room": 65 },
    "Studio A": { "Studio B": 50, "Studio C": 70 },
    "Studio B": { "Studio C": 50, "Drum Booth": 75 },
    "Studio C": { "Drum Booth": 60, "Recital Room": 60 }
  },
  "gear": {
    "Drum kit": { "count": 2, "move_minutes": 30 },
    "Guitar amp": { "count": 3, "move_minutes": 10 },
    "Bass amp": { "count": 2, "move_minutes": 15 },
    "Keyboard": { "count": 1, "move_minutes": 15 },
    "PA system": { "count": 2, "move_minutes": 20 },
    "Music stand": { "count": 8, "move_minutes": 5 }
  }
}
