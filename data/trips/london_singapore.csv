name,latitude,longitude
London,51.47,-0.45
Munich,48.35,11.79
Ankara,40.13,33.00
Baku,40.47,50.05
Delhi,28.56,77.10
Singapore,1.36,103.99
