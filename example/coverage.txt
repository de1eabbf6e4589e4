version release 4.1

file 100 src/brake.c
file 40 src/wheel.c

test 90s cold start
ran 1-20,60-100 src/brake.c
ran 1-5 src/wheel.c

test 30s sensor fault
ran 10,70 src/brake.c
ran 30-40 src/wheel.c

test 2h track day
ran 1-90 src/brake.c

end
