name,percent_per_degree,fiber_saturation,radial,tangential
ipe,0.75,22,6.6,8.0
jatoba,0.75,23,4.5,8.5
peroba-rosa,0.75,25,3.8,6.4
pinho,0.75,28,4.0,7.9
