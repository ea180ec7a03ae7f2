# Ben is a young veteran.
born = 2003-02-10
route = "post"
commercial = no
lifeboat = no
veteran = yes
