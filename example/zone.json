{
  "origin": "web.agency.example",
  "hosts": ["www.web.agency.example", "forms.tax.web.agency.example"],
  "name_servers": ["ns1.agency.example", "ns2.agency.example"],
  "contact": "hostmaster.agency.example",
  "ttl_seconds": 60
}
