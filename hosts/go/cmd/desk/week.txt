# A week in which title 7 is chased. A pull may take 2 days, the van 4 and the hold shelf 7.
day 1 2 4 7
request 10 7 3
scan 100 7 3      # This copy is never collected,
request 11 7 4
scan 101 7 1      # and this one is lost on the van.
request 12 7 2
suspend 12 8      # This reader is away until day 8.
jobs 4

day 5 2 4 7       # The van is overdue.
jobs 1
scan 101 7 1      # The search finds the copy.
scan 102 7 1

day 8 2 4 7       # Request 10 expires, and request 12 is resumed.
jobs 3

pickup 11 2       # This reader changes branch while their copy is on the van,
jobs 2
scan 101 7 2
pickup 11 1       # and again once it's on the hold shelf.
