# A small city. Blue runs beside Red from Market to University, and Green crosses both.
station HBR Harbor
station OLD Old Town
station MKT Market
station MUS Museum
station LIB Library
station UNI University
station ZOO Zoo
station AIR Airport
station DOC Docks
station CAN Canal Street
station FDY Foundry
station STA Stadium
station WES West Gate
station PRK Park

line Red N HBR OLD MKT MUS LIB UNI ZOO AIR
line Blue N DOC MKT CAN FDY UNI STA
line Green E WES CAN MUS PRK

walk OLD MKT 9
walk MUS LIB 12
walk LIB UNI 4
walk ZOO STA 6
