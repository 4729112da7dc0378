name,latitude,longitude
Dubai,25.25,55.36
Off Svalbard,80.0,35.0
San Francisco,37.62,-122.38
