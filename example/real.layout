# The scanners that the fleet really has.
size 16

serial       0   bytes  4
gain         4   u16le
dark_offset  6   i16le
focus        8   u16be  safe 600
lamp_hours   10  u24le
motor_steps  13  u16le  bits 0-11
bulb_type    13  u16le  bits 12-15
gamma        15  u8
