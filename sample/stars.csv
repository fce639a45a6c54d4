id,ra,dec,pmra,pmdec,mag
target,0.0,-30.0,0,0,9.2
behind,0.0005,-29.96,4.1,-2.2,8.1
double-a,0.03,-30.02,12.0,3.5,8.8
double-b,0.0308,-30.0203,12.1,3.4,9.9
near-pivot,0.001,-30.061,-1.3,0.6,9.4
runner,359.96,-30.01,850.0,-420.0,10.3
steady,0.045,-29.995,,,11.7
faint,359.98,-30.03,0.4,-0.9,16.4
