#!/bin/sh
# Counts small endings in a real build. That takes seconds, or else many minutes if lines that reach
# the same position are followed apart.
set -e
stet build bench/endings/main.stet -o tmp/endings
timeout 120 tmp/endings > tmp/endings.txt
sed 's/ in [0-9]* ms$//' tmp/endings.txt > tmp/endings-answers.txt
diff - tmp/endings-answers.txt <<'END'
W:WK46,K47:BK3,K4, 11 deep: 16,032,900,777,825
W:WK46,K47:BK3,K4, 13 deep: 4,033,107,313,494,478
W:WK46,K47:BK3,K4, 15 deep: 1,015,271,195,992,817,509
W:WK46,K47,K48:BK3, 13 deep: 1,080,456,988,928,655
W:WK46,K47:BK3,K4, 13 deep: 67,769,273,529,229
END
