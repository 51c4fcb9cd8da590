order_id,firm,instrument,side,price
A1,ACME,ABC,buy,10.06
A2,ACME,XYZ,buy,10.06
A3,ACME,ABC,sell,10.31
B1,BOLT,XYZ,sell,10.31
B2,BOLT,XYZ,buy,10.40
