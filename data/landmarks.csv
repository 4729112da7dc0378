name,latitude,longitude
Mount Fuji,35.36,138.73
Sendai,38.27,140.87
Cape Erimo,41.92,143.25
Iturup,45.03,147.62
Simushir,46.97,152.03
Onekotan,49.45,154.77
Cape Lopatka,50.87,156.67
Attu Island,52.90,172.91
Kiska Volcano,52.10,177.60
Adak Island,51.78,-176.64
Mount Cleveland,52.82,-169.94
Shishaldin Volcano,54.76,-163.97
Kodiak Island,57.47,-153.43
Denali,63.07,-151.01
Haida Gwaii,53.00,-132.00
Vancouver Island,49.65,-125.75
Mount Olympus,47.80,-123.71
Mount Baker,48.78,-121.81
Mount Rainier,46.85,-121.76
Mount Hood,45.37,-121.70
Crater Lake,42.94,-122.11
Mount Shasta,41.41,-122.19
Lake Tahoe,39.10,-120.03
Golden Gate,37.82,-122.48
Santa Catalina Island,33.39,-118.42
Santa Cruz Island,34.02,-119.77
Grand Canyon,36.10,-112.11
Mount Robson,53.11,-119.16
Great Slave Lake,61.67,-114.00
Great Bear Lake,66.00,-121.00
Victoria Island,70.42,-107.75
Ellesmere Island,80.17,-79.08
Cape Morris Jesup,83.63,-32.66
North Pole,90.00,0.00
Svalbard,79.00,17.50
Franz Josef Land,80.80,50.00
Novaya Zemlya,72.00,53.50
Niagara Falls,43.08,-79.07
Cape Cod,41.70,-70.05
Boston,42.36,-71.06
Mount Washington,44.27,-71.30
Halifax,44.65,-63.57
Prince Edward Island,46.40,-63.20
Cape Race,46.66,-53.07
Gros Morne,49.59,-57.78
Cape Farewell,59.77,-43.92
Vatnajökull,64.42,-16.80
Skellig Michael,51.77,-10.54
Cliffs of Moher,52.97,-9.43
Dublin,53.35,-6.26
Snowdon,53.07,-4.08
Isle of Wight,50.68,-1.30
Cliffs of Dover,51.13,1.36
Paris,48.86,2.35
Amsterdam,52.37,4.90
Mont Blanc,45.83,6.87
Matterhorn,45.98,7.66
Lake Constance,47.63,9.37
Prague,50.08,14.44
Venice,45.44,12.34
Lake Balaton,46.83,17.73
Mount Etna,37.75,14.99
Istanbul,41.01,28.98
Lake Tuz,38.75,33.35
Mount Ararat,39.70,44.30
Mount Elbrus,43.35,42.44
Mount Damavand,35.96,52.11
Persepolis,29.94,52.89
Musandam,26.20,56.30
Garabogaz Lagoon,41.35,53.60
Aral Sea,45.00,58.80
Volga Delta,45.90,48.50
Kazan,55.80,49.11
Pyramids of Giza,29.98,31.13
Kilimanjaro,-3.07,37.36
Victoria Falls,-17.92,25.86
Table Mountain,-33.96,18.40
Hindu Kush,35.60,69.50
Thar Desert,27.50,72.00
Taj Mahal,27.18,78.04
Nanda Devi,30.38,79.97
Mount Everest,27.99,86.93
Ganges Delta,21.95,89.18
Andaman Islands,12.50,92.75
Phuket,7.95,98.34
Lake Toba,2.68,98.88
Kuala Lumpur,3.14,101.69
Lake Baikal,53.50,108.00
Uluru,-25.34,131.04
Mauna Kea,19.82,-155.47
Haleakalā,20.71,-156.25
Palmyra Atoll,5.88,-162.08
Kanton Island,-2.81,-171.68
Wallis Island,-13.30,-176.20
Viti Levu,-17.80,178.00
Mount Yasur,-19.53,169.44
New Caledonia,-21.50,165.50
Lord Howe Island,-31.55,159.08
Sydney Harbour,-33.85,151.22
Mount Ruapehu,-39.28,175.57
Coromandel Peninsula,-36.83,175.65
East Cape,-37.69,178.55
Chatham Islands,-43.92,-176.50
Robinson Crusoe Island,-33.64,-78.85
Concepción,-36.83,-73.05
Valparaíso,-33.05,-71.62
Aconcagua,-32.65,-70.01
Lake Titicaca,-15.80,-69.40
Rio de Janeiro,-22.91,-43.17
