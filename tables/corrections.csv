species,reading,moisture
ipe,7,6.0
ipe,12,9.8
ipe,18,14.4
ipe,24,19.0
ipe,28,22.4
jatoba,7,6.6
jatoba,12,10.6
jatoba,18,15.4
jatoba,24,20.2
jatoba,28,23.8
peroba-rosa,7,7.4
peroba-rosa,12,11.6
peroba-rosa,18,16.6
peroba-rosa,24,21.6
peroba-rosa,28,25.4
pinho,7,7.8
pinho,12,12.8
pinho,18,18.8
pinho,24,24.8
pinho,28,29.2
