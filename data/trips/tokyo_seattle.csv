name,latitude,longitude
Tokyo,35.55,139.78
Off Hokkaido,42.5,147.5
Off Kamchatka,50.0,160.0
Bering Sea,53.6,178.0
Off Unimak,53.6,-163.0
Off Haida Gwaii,51.6,-133.0
Seattle,47.45,-122.31
