#!/bin/sh
# Prints heartbeats for the sample networks every two seconds, for an hour. DUNE and YEW are silent,
# and IRON and MILL are late.
on_time="ALDR BLUF CAPE ELKH FERN GLEN HAWK JUNO KELP LARK NOOK OPAL PINE QUAY REED SAGE TARN UTE
VALE WREN ZINC"

for _ in $(seq 1800); do
  now=$(date -u +%Y-%m-%dT%H:%M:%SZ)
  for code in $on_time; do echo "$now $code 0.5"; done
  for code in IRON MILL; do echo "$now $code 9.0"; done
  sleep 2
done
