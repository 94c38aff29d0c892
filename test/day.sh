#!/bin/sh
# Runs the whole heavy day in a real build, where counting uses threads and vector instructions.
set -e
stet build bench/day/main.stet -o tmp/day
tmp/day > tmp/day.txt
sed 's/ in [0-9]* ms$//' tmp/day.txt > tmp/day-answers.txt
diff - tmp/day-answers.txt <<'END'
International, 10 deep: 258,895,763
Russian, 11 deep: 110,917,189
Frisian, 10 deep: 85,817,725
Turkish, 8 deep: 123,285,642
Flying kings, 8 deep: 86,724,219
Club, 8 deep: 112,148,405
Season: Totals { listed: 14099817, played: 1839063, rejected: 190328, letters: 8944477 }
END
