{
  "capacity": { "virginia": 6000, "kansas": 8000, "oregon": 5000 },
  "demand": { "northeast": 9000, "midwest": 4000, "west": 3000 }
}
