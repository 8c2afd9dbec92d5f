# One floor of an office, 36 m by 20 m, with a wing that's cut away at an angle.
unit mm
grid 200
limit 25000
limit-closed 36000

floor 0,0 36000,0 36000,12000 28000,20000 0,20000

exit West stair 0,11000
exit Lobby 19000,0
exit East stair 36000,9000

# Offices along the north side
wall 0,12000 22000,12000 22000,20000
wall 5000,12000 5000,20000
wall 10000,12000 10000,20000
wall 17000,12000 17000,20000
door 3600,12000 4500,12000
door 5500,12000 6400,12000
door 15400,12000 16400,12000
door 22000,18000 22000,19000
furniture 800,16500 3800,17400
furniture 6200,16500 9200,17400
furniture 12000,14500 13000,13800 14000,13800 15000,14500 15000,17500 14000,18200 13000,18200 12000,17500

# The archive, and a store room whose door has a cabinet in front of it
furniture 18200,13200 22000,13700
furniture 17000,14900 20800,15400
furniture 18200,16600 22000,17100
wall 0,3000 3000,3000 3000,0
door 1000,3000 1900,3000
furniture 600,3000 2400,3600

# The open office, south of the corridor
wall 0,10000 16000,10000 16000,0
door 12500,10000 14000,10000
door 16000,1200 16000,2200
furniture 2000,6500 6000,8100
furniture 7500,6500 11500,8100
furniture 5000,2500 9000,4100
furniture 10500,2500 14500,4100

# The lobby and the canteen
furniture 17500,5000 20500,5000 20500,7500 19700,7500 19700,5800 17500,5800
wall 22000,0 22000,10000 33000,10000 33000,4000
door 22000,7600 22000,9200
furniture 25000,2000 26200,3200 25000,4400 23800,3200
furniture 29500,2000 30700,3200 29500,4400 28300,3200
furniture 25000,6500 31000,7400
furniture 25500,14000 26300,13200 29300,16200 28500,17000
