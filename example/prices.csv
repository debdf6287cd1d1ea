from_mm,kr_per_m3
180,900
240,1400
300,2200
400,3100
