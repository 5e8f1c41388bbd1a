[
  { "site": "kansas", "start": "2030-05-04T06:00:00Z", "end": "2030-05-04T09:00:00Z" }
]
