# A damaged capture of the bus in demo.bus.

# Noise, as the probe is attached.
10110 01011101

# An intact frame.
00011010110011111111110000011101 0010010 000010 01001000 01101001 1111011010111001

# Two bits of this sync word are flipped.
00010010110011111111010000011101 0010011 000011 01100001 01100010 01100011 1011011010011001

# A bit of this payload is flipped.
00011010110011111111110000011101 0010100 000010 01001110 01101111 0111011111010001

# An intact frame with no payload.
00011010110011111111110000011101 1111111 000000 0010011110111100

# A bit of this payload is dropped.
00011010110011111111110000011101 0010101 000010 01111000 1111001 1011000101011110

# An intact frame.
00011010110011111111110000011101 0010110 000010 01101111 01101011 0011111100111110

# The recording stops in the middle of a frame.
00011010110011111111110000011101 0010111 000011 01100010
