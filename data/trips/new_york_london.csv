name,latitude,longitude
New York,40.64,-73.78
Gander,48.94,-54.57
Shannon,52.70,-8.92
London,51.47,-0.45
