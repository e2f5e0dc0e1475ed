name,x,y,z,muted,note
stage left,5.2,2.6,0.3,no,
stage centre,5.6,-0.2,0.9,no,
stage right,5.0,-3.1,0.2,no,
bar,1.4,4.3,0.6,no,on the shelf
pillar,-2.2,3.4,-0.1,no,
door,-6.1,0.9,0.8,no,
window,0.6,-4.4,0.4,no,
stairs,-3.8,-3.5,0.3,yes,blown tweeter
truss 1,3.1,1.9,3.2,no,
truss 2,3.0,-2.2,3.2,no,
truss 3,-0.4,2.5,3.2,no,
truss 4,-0.6,-2.4,3.2,no,
crane hook,0.3,0.2,4.1,no,
gallery,-4.5,2.1,2.7,no,
floor 1,3.4,1.2,-1.4,no,
floor 2,2.4,-2.9,-1.4,no,
floor 3,-0.5,3.3,-1.4,no,
floor 4,-3.9,0.4,-1.4,no,
