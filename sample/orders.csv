order_id,firm,instrument,side,price
A1,ACME,ABC,buy,10.12
A2,ACME,ABC,buy,10.10
B1,BOLT,ABC,sell,10.17
A3,ACME,XYZ,buy,200.7
A4,ACME,XYZ,sell,200.9
