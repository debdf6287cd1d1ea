rule,seller,buyer
bark_mm,4,6
bark_percent,3,4
class_limits_mm,180 190,180 200
paid_diameter,middle,bottom
length_shortest_cm,250,250
length_step_cm,10,30
length_trim_cm,5,10
shape,cone,cylinder
