id,length_cm,top_mm,butt_mm,defect_cm,defect_mm
L1,436,325,366,,
L2,353,269,303,,
L3,471,371,440,,
L4,310,243,270,,10
L5,402,412,468,,
L7,388,290,331,,
