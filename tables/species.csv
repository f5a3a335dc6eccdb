name,percent_per_degree
ipe,0.75
jatoba,0.75
peroba-rosa,0.75
pinho,0.75
