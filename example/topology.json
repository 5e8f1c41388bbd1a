{
  "emergency": { "ipv4": "192.0.2.99", "ipv6": "2001:db8::99" },
  "sites": [
    { "name": "virginia", "ipv4": "192.0.2.10", "ipv6": "2001:db8::10", "latitude": 39.04, "longitude": -77.49 },
    { "name": "kansas", "ipv4": "192.0.2.20", "ipv6": "2001:db8::20", "latitude": 39.11, "longitude": -94.63 },
    { "name": "oregon", "ipv4": "192.0.2.30", "ipv6": "2001:db8::30", "latitude": 45.84, "longitude": -119.70 }
  ],
  "regions": [
    { "name": "northeast", "latitude": 40.71, "longitude": -74.01, "networks": ["127.0.0.0/8", "198.51.100.0/24", "2001:db8:1000::/36"] },
    { "name": "midwest", "latitude": 41.88, "longitude": -87.63, "networks": ["198.18.0.0/15", "2001:db8:2000::/36"] },
    { "name": "west", "latitude": 37.77, "longitude": -122.42, "networks": ["203.0.113.0/24", "2001:db8:3000::/36"] }
  ],
  "default_region": "midwest"
}
