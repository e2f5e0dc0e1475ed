name,azimuth,elevation,distance,muted,note
stage,12,5,4.2,no,
bar,55,12,3.6,no,
pillar,100,-8,2.9,no,short stand
cloakroom,148,15,3.8,no,
door,-170,10,4.5,no,
stairs,-118,0,3.4,no,
window,-75,18,3.1,no,on the sill
piano,-28,6,4.0,no,
