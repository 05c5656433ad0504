# A day in the life of title 7. Requests are numbered from 10, and copies from 100.
scan 100 7 1      # The only free copy is at branch 1,
request 10 7 3    # so branch 1 pulls it
scan 100 7 1      # and ships it.
request 11 7 4
scan 101 7 3      # A return at branch 3 serves request 10 on the spot,
scan 100 7 2      # and the copy on the van is redirected.
fill 10 101

missing 100       # Request 11 is waiting again.
request 12 7 1
request 13 7 1
request 14 7 1
scan 102 7 1      # It's passed over once,
scan 103 7 1      # twice,
scan 104 7 1      # but not a third time.

suspend 11        # Its reader goes away,
scan 104 7 1
request 15 7 2
resume 11         # and comes back, still ahead of request 15.
scan 100 7 3      # The missing copy turns up.
