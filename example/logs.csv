id,length_cm,top_mm,butt_mm,defect_cm,defect_mm,note
L1,428,317,365,,,
L2,352,266,301,,,
L3,471,371,440,30,,rot in the butt
L4,310,243,270,,10,sweep
L5,402,412,468,,,
L6,282,192,221,,,
