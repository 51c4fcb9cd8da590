group,from,to,tick
LIQ,0,10,0.01
ILL,0,10,0.05
LIQ,10,,0.02
ILL,10,,0.25
SPARE,0,,1
