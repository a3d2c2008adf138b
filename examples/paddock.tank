# A water tank that lies on its side, has domed ends and slopes toward its drain.
# All lengths are in millimeters, measured inside the tank.
name     Top paddock water tank
body     cylinder length=2400 diameter=1200 ends=dome:250
tilt     toward-drain=3
opening  along=1900 diameter=400 neck=120
stick    plumb

# A pump on the floor, and a brace from side to side
obstruction  box from=350,-120,0 to=700,120,320
obstruction  pipe from=1200,-600,700 to=1200,600,700 diameter=110
