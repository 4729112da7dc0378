name,latitude,longitude
Los Angeles,33.94,-118.41
Off Hawaii,17.6,-154.5
Off Fiji,-16.0,178.0
Sydney,-33.95,151.18
