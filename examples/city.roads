# Two eastbound expressways, one stacked on the other, and a ring road that the upper one feeds.
#
#   upper:  u0 --upper-1--> u1 --upper-2--> u2 --upper-3--> r0, on the ring
#                           ^
#                           | ramp
#   lower:  l0 --lower-1--> l1 --lower-2--> l2
#
#   ring:   r0 --ring-north--> r1 --ring-south--> r0

#    name        from  to  metres
road upper-1     u0    u1  4000
road upper-2     u1    u2  2000
road upper-3     u2    r0  6000
road lower-1     l0    l1  4000
road lower-2     l1    l2  2000
road ramp        l1    u1  400
road ring-north  r0    r1  1500
road ring-south  r1    r0  1500

#    name     road     offset
exit Airport  upper-1  1500
exit Market   upper-1  3000
exit Stadium  upper-2  800
exit Docks    lower-1  3500
exit Station  lower-2  1000
