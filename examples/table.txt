table of 2?
x 6 = 2,?4
x ? = 3,?
x 8 = 3,?2
x 10 = 4,?0
x 9 = ?,21
end
