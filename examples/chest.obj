# A chest with a lid, a hinge and two stacked handles.
v 0 0 0
v 1 0 0
v 1 1 0
v 0 1 0
v 0 0 1
v 1 0 1
v 1 1 1
v 0 1 1
vt 1.1 0.1
vt 1.4 0.1
vt 1.4 0.4
vt 1.1 0.4
o lid
f 1/1 2/2 3/3 4/4
vt 1.401 0.1
vt 1.5 0.1
vt 1.5 0.2
o hinge
f 5/5 6/6 7/7
vt 0.1 0.1
vt 0.3 0.1
vt 0.3 0.2
vt 0.1 0.2
o handle.left
f 1/8 4/9 8/10 5/11
o handle.right
f 3/9 7/10 6/11 2/8
