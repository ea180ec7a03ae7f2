# Ana turns 25 in August 2026.
born = 2001-08-15
route = "online"
commercial = no
lifeboat = no
veteran = no
