# Rough coastlines, drawn by hand and good to a degree or two. Each outline has a name, and then
# indented lines of longitude,latitude pairs. One that's inside another is water. An outline that
# crosses the 180th meridian goes on counting past it.
The Americas
  -168,65.6 -164,66.6 -166.5,68.4 -161,70.4 -156.5,71.3 -149,70.4 -141,69.7 -135,69 -128,70.2
  -122,69.7 -115,68 -108,68 -98,68 -94.5,71.8 -91,69 -87,67.5 -85,69.7 -81.5,68.5 -82,66.5 -87,65.5
  -91,63 -94.5,60.5 -94,58.8 -92.5,57 -88,56.3 -82.3,55 -82,52.8 -79.7,51.2 -79,54.5 -76.6,56.3
  -78.5,58.7 -78,62.3 -73.5,62.3 -69.7,60.9 -68,58.4 -64.6,60.3 -61.5,56.5 -57.5,54.5 -55.8,52.2
  -60,50.2 -66.5,50.1 -70,47.6 -65,49.2 -64.7,46.3 -62,45.7 -60.5,47 -59.9,45.9 -65.6,43.5 -66.1,44.4
  -64.5,45.4 -67,45 -70.2,43.6 -71,42.3 -70,41.7 -73.5,41 -73.6,40.5 -74.1,39.8 -76,37 -75.6,35.3
  -79,33.3 -81.4,31 -80,26.7 -80.6,25.1 -82.7,27.7 -83.8,30 -89,30.3 -89.3,29.1 -94,29.6 -97.3,27.7
  -97.7,22 -95,18.5 -91.2,18.7 -90.3,21 -87,21.4 -88.5,15.9 -83.5,15.3 -83.6,11 -81.4,8.9 -79.5,9.6
  -77,8.2 -75,10.9 -71.7,12.4 -68,10.6 -62,10.7 -57,6 -52,4.8 -50,0.5 -44.5,-2.3 -40,-2.9 -35.3,-5.3
  -35,-9 -38.8,-13 -39.6,-19 -42,-22.9 -45,-23.6 -48.5,-26 -48.8,-28.6 -53.8,-34.5 -58,-34.4
  -56.8,-36.8 -58,-38.3 -62,-39 -62.3,-40.9 -65,-41 -63.8,-42.6 -67.5,-46 -65.8,-47.5 -69,-51
  -68.3,-53 -65.3,-54.8 -69,-55.4 -74.5,-52.5 -75.4,-47 -73,-43 -73.8,-41 -73.5,-37.3 -71.6,-33.3
  -71.4,-29 -70.1,-21.5 -70.4,-18.3 -76,-14.3 -79,-8.2 -81.3,-5 -80,-2.8 -80.8,-1.2 -77.3,3.8 -78,7.5
  -79.3,9 -80.6,7.3 -83.5,8.4 -85.7,10.1 -87.6,13 -91.5,14 -94.5,16.2 -96.5,15.7 -103.5,18.3
  -105.6,20.3 -105.8,22.6 -112.2,29 -113.2,31.2 -114.8,31.6 -114.3,29.8 -109.4,23.3 -110.2,23
  -112.2,24.8 -112.4,26.2 -114.9,27.8 -114.2,28.6 -115.8,29.9 -117.3,33 -118.6,33.9 -120.6,34.6
  -122.6,37.5 -124.3,40.3 -124,46.2 -124.7,48.4 -128.2,50.7 -127.8,51.8 -130.5,54.5 -135,57.5
  -139.5,59.5 -147,60.8 -151.6,59.2 -151,61 -154,58.3 -158.5,56 -164.8,54.4 -157.7,57.6 -157.3,58.8
  -162,58.7 -166,61.5 -164.5,63.2 -161,63.5 -161.3,64.6 -166,64.6
Eurasia
  -9,37 -9.4,38.8 -8.7,41 -9.2,43.1 -7.8,43.7 -1.8,43.4 -1.2,46 -4.7,48.3 -1.6,48.7 -1.8,49.7
  0,49.4 1.7,50.9 3.8,51.5 4.8,53 8.6,53.7 8.2,56.8 10.5,57.7 10,54.8 11,54 14,54 18.3,54.8 19.5,54.4
  21.2,55.3 21.6,57.4 24.2,57.2 23.5,59.2 30,59.9 28.5,60.6 23,59.9 21.3,60.8 21.4,63 25.3,65.1
  22.3,65.7 21,64.2 17.6,62.4 17.2,60.7 18.8,59.9 16.7,58.5 15.9,56.2 13,55.4 10.7,59.4 7.6,58
  5.6,58.7 5,62 10.5,64.5 14.8,68 19,70 26,71.1 31,70.3 41,67.3 38.5,66.1 33,66.7 35,64.3 37,63.9
  44,66.2 43.6,68.5 46.5,66.8 54,68.8 60.5,69.6 68.3,68.3 66.8,70.8 70,73 73,72.3 81,73.5 87,75
  100,76.3 104,77.7 113.5,76 110,74 119,73 128,73.3 131,70.8 140,71.6 141,72.8 150,72 153,70.9
  159,70.8 161,69.5 170,69.8 176,69.9 185,67.2 190.3,66 187,64.3 181,65.8 177.5,64.6 179.3,62.4
  174,61.7 170.3,60 164,59.9 162.2,58 163.2,56.2 160,53.2 156.7,50.9 155.6,55.4 157,57.7 163.7,61
  164.4,62.5 157,61.5 154.8,59.2 143,59.3 135.3,54.8 141.3,53.2 140.2,48.5 135,43.4 131,42.9
  127.5,39.6 129.4,37 129.2,35.2 126.4,34.4 126.6,37.4 124.8,38 125,39.6 121.3,38.8 121.7,40.9
  117.7,38.9 119.2,37.2 122.5,37.3 119.3,35 121.9,31.6 121.8,29 118.7,24.6 114.2,22.3 110.3,21
  107,21 105.7,19 108.8,15.3 109.2,11.7 105,8.7 104.8,10.4 100.4,13.5 99.2,10 100.6,7.2 103.4,4.8
  104.3,1.3 103.3,1.3 101.3,2.9 100.1,6.4 98.3,8.1 98.6,12 97.4,17 94.3,16 94,19 91.6,22.6 87,21.4
  86.5,20.1 80.2,15.6 79.8,10.4 77.5,8.1 74.7,13 72.7,19.3 72.6,21.3 70.5,20.8 66.5,25.4 57.4,25.7
  56.6,27.1 53.6,26.7 51.4,27.9 50,30.1 48,30 50.8,24.8 51.3,26.1 51.8,24 54,24.1 56.3,26.3 56.8,24.2
  59.8,22.4 57.7,19 52.2,15.7 45,12.8 43.5,12.7 42.7,16.7 39.1,21.3 38.4,23.8 35,28.2 34,27.8
  32.4,31.1 34.3,31.3 36,34.6 36,36.8 32.6,36.1 30.6,36.7 27.6,36.7 26.2,39.6 29,41.1 33.4,42
  38.4,40.9 41.6,41.6 37.2,45 39.1,47.2 35,46.2 36.3,45.1 33.8,44.4 33,46 30.8,46.5 27.6,42.6
  28.6,41.3 26,40.8 22.7,40.4 24,37.8 22.4,36.4 19.4,40.3 19.5,41.8 13.6,45.7 12.3,45.3 12.6,44.1
  18.5,40.1 16.8,40.4 17.1,39 15.8,38 15.7,40 11.2,42.4 8.9,44.4 6.5,43.1 3.2,43.2 3.1,41.9 0.8,41
  -0.3,39.4 0.1,38.7 -2.1,36.7 -5.6,36.1 -6.6,37.1
Caspian Sea
  46.8,44.6 49.2,46.3 53,46.9 53,45.3 50.4,44.5 52.8,42 53,40 53.9,37 50.8,36.9 48.9,38.4 50.2,40.4
  47.6,43
Africa
  -5.9,35.8 -2,35.1 1.5,36.6 10,37.3 11,36.7 10.2,34 15.2,32.3 19,30.3 21.3,32.8 29,30.9 32.3,31.2
  33.5,27.5 36.9,22 37.5,18.6 39.3,15.8 43.2,12 44.2,10.4 51.1,11.9 50.6,9.2 47.7,4.2 41.5,-1.7
  38.8,-6 40.5,-10.7 40.7,-15 34.8,-19.9 35.5,-24 32.7,-25.8 32.3,-28.7 27,-33.6 20,-34.8 18.3,-34
  18.2,-31.7 15.2,-27 14.3,-22.1 11.7,-18 13.7,-11.3 12,-5 8.8,-1 9.7,3.4 8.5,4.7 5.9,4.3 4.3,6.3
  -2,4.7 -4.6,5.2 -7.6,4.4 -12.9,7.8 -16.7,12.3 -17.4,14.7 -16.1,18.1 -17,21.4 -14.4,26.3 -9.7,29.9
  -9.3,32.5 -6.9,34.1
Australia
  113.5,-26 114,-21.9 120.9,-19.7 123,-16.5 126.3,-13.9 129.5,-15 131,-12.2 136.9,-12.2 135.5,-15
  140.3,-17.7 141.7,-15 142.4,-10.8 143.8,-14.3 145.3,-15 146.4,-19 150.7,-22.4 153.1,-25.3
  153.6,-28.6 152.5,-32.5 151.4,-33.8 150,-37.5 146.4,-39 143.6,-38.8 140.6,-38 138.2,-35.2 137.8,-33
  135.8,-34.9 134,-32.6 131.2,-31.5 126,-32.2 123.6,-33.9 118,-35.1 115,-34.2 115.7,-31.6
Antarctica
  -180,-90 -180,-78 -158,-78 -146,-75.5 -120,-74 -102,-74.8 -100,-72.3 -76,-72.8 -68,-70 -66,-66
  -57.5,-63.3 -62,-68 -61,-74.5 -45,-78 -30,-76.5 -10,-71 30,-69.7 54,-66 70,-68 75,-69.6 88,-66.5
  135,-66 160,-69.6 170.5,-71.6 163.5,-76.5 180,-78 180,-90
Greenland
  -73,78.2 -62,81.5 -45,82.8 -32,83.6 -12,81.4 -19.5,78.5 -19,74.5 -22,70.2 -32,68.1 -40,65.1
  -43.5,59.9 -48.3,60.9 -52,64 -53.8,67 -51,69.6 -55.5,71.6 -58.5,75.5 -68.5,76.1
Baffin Island
  -89.5,71.3 -86,73.8 -77,73.3 -68,70.3 -61.8,66.7 -64,65 -67.5,66.2 -64.7,63 -66.2,61.9 -72,63.7
  -78,64.4 -74,65.6 -73,67.7 -78.8,70.1
Ellesmere Island
  -92,74.8 -80,74.6 -78,77.3 -70,80 -62,82.4 -76,83.1 -91,81.7 -96,80 -88,77.5 -96,76.8
Victoria Island
  -125.5,72 -124.5,74.3 -117,74.1 -113,72.9 -105,73 -101,69.8 -106,69 -113.5,68.6 -118,71.2 -123,71.1
Newfoundland
  -59.3,47.7 -56.9,51.3 -55.5,51.6 -56.3,49.7 -53.5,49.3 -52.7,47.5 -53.2,46.7 -56,47.6
Cuba
  -84.9,21.9 -82.3,23.2 -78.3,22.4 -74.2,20.2 -77.7,19.9 -78.7,21.5 -82,22.5
Hispaniola
  -74.4,18.4 -73,19.9 -70,19.7 -68.4,18.5 -71.4,17.7
Haida Gwaii
  -133.1,54.2 -131.7,54.1 -131,52 -132.5,53
Hawaii
  -155.9,20.3 -154.8,19.5 -155.7,18.9 -156.1,19.7
Iceland
  -24.3,65.6 -22.6,66.4 -20.5,65.7 -16.2,66.5 -13.6,65.1 -18.7,63.4 -22.7,63.9
Great Britain
  -5.6,50 1,50.8 1.7,52.7 0.3,53.2 -2,55.9 -3,56.1 -1.9,57.6 -4,57.6 -3.1,58.6 -5,58.6 -6.1,56.8
  -4.9,54.8 -3.2,54.7 -3,53.4 -4.6,53.3 -4.1,52.5 -5.2,51.8 -3,51.4
Ireland
  -10.2,51.7 -6.4,52.2 -5.6,54.5 -7.4,55.3 -10,54.2 -9.3,53
Sicily
  12.4,37.9 15.6,38.3 15.1,36.7
Sardinia and Corsica
  8.4,39 9.7,39.2 9.4,43 8.2,41
Svalbard
  10.6,79.7 20,80.4 27,80 21,78.7 23.5,77.6 19,78 16.8,76.6
Novaya Zemlya
  51.6,71.6 55.8,75 68,77 68,76.1 58.5,74.3 55.5,72.3 57.4,70.7 53.7,70.8
Madagascar
  49.3,-12 50.4,-15.6 47.1,-25 45.2,-25.6 43.3,-22.3 44.4,-19.8 44.4,-16.2 47.5,-14.8
Sri Lanka
  80,9.8 81.8,7.4 81.3,6.2 80.1,6
Sakhalin
  142.6,54.3 143.3,52 144.5,49 142.8,48.8 143.4,46.2 142,46 141.7,52.4
Hokkaido
  141.9,45.5 145.5,43.4 143.2,42 141.5,42.5 140.1,41.5 140.2,43.1 141.4,43.4
Japan
  141.3,41.4 142,39.4 141,38 140.7,35.3 137,34.6 135.8,33.5 132.2,33 131,31.2 129.6,33.2 132.6,35.5
  135.8,35.6 136.9,37.3 138.5,37.4 140,39.4 140.2,41.1
Taiwan
  121.6,25.3 121.9,24.4 120.8,22 120.1,23.5
Luzon
  120.7,18.5 122.3,18.3 121.6,15 124.1,12.8 120.7,13.8 119.9,16
Mindanao
  122,7 125.4,9.8 126.5,7.2 125.4,5.6 123.7,7.7
Borneo
  109,1.5 111.3,2.5 116.8,6.9 119.2,5.3 117.4,3.3 118.8,0.9 116,-3.9 110.2,-2.9
Sumatra
  95.3,5.5 97.6,5.2 103.7,0 106,-3 105.8,-5.8 102.4,-4.1 98.7,1.8
Java
  105.4,-6.8 106.2,-5.9 112.6,-6.9 115.6,-8.4 114.5,-8.7 108,-7.8
Sulawesi
  119.4,-5.6 118.8,-2.8 120.4,1 125.2,1.5 120.6,-0.4 123.3,-0.8 121.5,-1.9 123,-4.6 120.6,-2.8
New Guinea
  131,-1.3 134,-0.8 135.3,-3.3 138,-1.5 145.6,-4.5 150.7,-10.5 147.3,-9.6 144.5,-7.6 142.7,-9.3
  137.8,-8.3 138,-5.4 133,-4
Tasmania
  144.7,-40.7 148.3,-40.9 147.9,-43.2 146,-43.5
New Caledonia
  164,-20.1 165.5,-20.8 167,-22.3 165.4,-21.7
Viti Levu
  177.4,-17.5 178.4,-17.3 178.7,-18.1 177.3,-18.1
North Island
  172.8,-34.5 175.8,-36.7 176.8,-37.9 178.5,-37.7 175.3,-41.6 175.1,-40.3 173.8,-39.4 174.6,-37.3
South Island
  172.7,-40.5 174.2,-41.7 172.9,-43.8 171.3,-44.4 169.5,-46.6 166.5,-46 170.6,-43
