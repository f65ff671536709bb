#!/bin/sh
# Measures the memory and time of copies between mosaics of thin parts, each in its own process.
set -e
stet build test/mosaics/main.stet -o tmp/mosaics
export STET_CORES=4

tmp/mosaics judging

for name in tiled-stagger plain-stagger large-stagger from-strips to-strips wide-strips staggered-rows
do
  tmp/mosaics within "$name"
done

for name in columns-to-rows wrapped-columns-to-rows motif; do
  tmp/mosaics between "$name"
  tmp/mosaics within "$name"
done

# This would be fairly quick with nothing aside, so it mustn't take much memory.
tmp/mosaics between columns-to-bands

for seed in $(seq 16); do
  tmp/mosaics within one_mosaic "$seed"
  tmp/mosaics between two_mosaics "$seed"
  tmp/mosaics within two_mosaics "$seed"
done

# This keeps every part aside at once, and has no memory to spare for their crops.
tmp/mosaics within two_mosaics 141

# This goes from thin rows to tiles of another size.
tmp/mosaics within one_mosaic 88
