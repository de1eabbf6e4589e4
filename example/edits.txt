from release 4.1
remove 10-12,45,95 src/brake.c
insert 10-14 src/brake.c
insert 41-42 src/wheel.c
create 25 src/traction.c
to release 4.2
