"""Writes 255 zones, as 15 by 17 blocks: python3 blocks.py SIDE > zones.pgm"""
import sys

side = int(sys.argv[1])
rows = [bytes(1 + 15 * down + 15 * x // side for x in range(side)) for down in range(17)]
sys.stdout.buffer.write(b"P5\n%d %d\n255\n" % (side, side))
sys.stdout.buffer.writelines(rows[17 * y // side] for y in range(side))
