instrument,group
XYZ,ILL
ABC,LIQ
EUR/USD,LIQ
