name,celsius,humidity
shed,26,80
loft,30,60
dry-room,30,35
