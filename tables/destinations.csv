name,celsius,humidity
brasilia,24,40
madrid,22,35
santos,25,75
sao-paulo,22,60
