record,field,reason,original_low,original_high,edited_low,edited_high,measured
SC02.bin,focus,overwritten,512,767,,,640
