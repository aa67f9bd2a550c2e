# A frame is a sync word, an address, a length, that many payload bytes, and a check field.
sync = 0x1acffc1d
address_bits = 7
length_bits = 6

# CRC-16/IBM-3740, over the address, the length and the payload.
check_bits = 16
check_polynomial = 0x1021
check_initial = 0xffff
