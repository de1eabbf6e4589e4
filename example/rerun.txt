version release 4.2

file 100 src/brake.c
file 42 src/wheel.c
file 25 src/traction.c
retire track day

test 35s sensor fault
ran 10-14,71 src/brake.c
ran 30-42 src/wheel.c

test 20s traction
ran 1-23 src/traction.c

end
