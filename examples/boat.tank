# A V-bottomed tank with a sump and a side pocket, in a boat that lists.
name     Keel tank
body     trough length=1100 widths=0:120,260:620,480:700
extra    pipe from=150,0,-90 to=150,0,60 diameter=110
extra    box from=1000,-200,250 to=1350,200,480
tilt     toward-drain=40/1000 to-right=6
opening  along=800 across=150 diameter=60 neck=50
stick    square

obstruction  ball center=450,-60,300 diameter=160
