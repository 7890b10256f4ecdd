# Write ? for an unreadable place, and 4? or ?5 for one that's half legible.
1,15 x 48 = 1
reciprocal ?,?1 = 4?,?,40
? x 6 = 2,?4
square 1,25 = 1,0,25
