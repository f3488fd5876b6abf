# The model that the service utility was built for.
size 16

serial       0   bytes  4
dark_offset  4   i16le
gain         6   u16le
gamma        9   u8
focus        13  u16le  bits 0-9
