unit mm
floor 0,0 12000,8000             # a rectangle, by two opposite corners
wall 4000,0 4000,8000            # the store room is to the left of this
door 4000,6000 4000,7000         # an opening in that wall
furniture 7000,2000 9000,5000    # the counter
exit Front 12000,4000            # a name, and the middle of the doorway
exit Yard 0,1000
limit 10000                      # the longest walk allowed with all exits open
limit-closed 15000               # and with one closed
grid 1000                        # the distance between the points that are checked
