record,setting,old,new
SC01.bin,gain,,
SC01.bin,dark_offset,,
SC02.bin,gamma,,
SC03.bin,focus,600,
