# Three notices affect northbound Red trains on Saturday afternoon.
Red/N MKT-UNI 20270109T1200-20270110T0600 VIA/Blue
Red/N OLD 20270109T0600-20270109T1800 SKIP
Red/N HBR-ZOO 20270109T1200-20270109T1800 ONLY

Blue/N FDY 20270109T1800-20270110T0600 SKIP
