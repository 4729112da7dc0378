name,latitude,longitude
Auckland,-37.01,174.79
Santiago,-33.39,-70.79
