id,length_cm,top_mm,butt_mm,defect_cm,defect_mm,note
E1,428,317,365,,,
E2,352,266,301,,,
E3,471,371,440,30,,rot in the butt
E4,310,243,270,,10,sweep
E5,402,412,468,,,
E6,282,192,221,,,
