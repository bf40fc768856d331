#!/bin/sh
# Times a build on a large festival's load: twenty plans at the default size, and a wall map.
# Usage: bench/load.sh PROGRAM
set -eu
program=$1
folder=$(mktemp -d)
trap 'rm -r "$folder"' EXIT

map() { "$program" map "$folder/$1.json" -o "$folder/map.png" --size "$2" > /dev/null; }
ms() { echo $(($(date +%s%N) / 1000000)); }

for seed in $(seq 21); do
  "$program" sample --seed "$seed" --save-plan "$folder/$seed.json" -o "$folder/map.png" > /dev/null
done

start=$(ms)
for seed in $(seq 20); do map "$seed" 2000; done
middle=$(ms)
map 21 8000
echo "twenty plans: $((middle - start)) ms, wall map: $(($(ms) - middle)) ms"
