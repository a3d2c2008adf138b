# An upright tank with a conical bottom, whose hatch is off to one side.
name     Molasses hopper
body     upright height=1500 diameter=1400 bottom=cone:600 top=dome:200
opening  along=420 diameter=300 neck=120

# The mixer's shaft and paddle
obstruction  pipe from=0,0,100 to=0,0,1800 diameter=70
obstruction  box from=-300,-20,100 to=300,20,300
