#!/bin/sh
# Spare parts mustn't make a small job slow.
set -eu
. "$(dirname "$0")/timing.sh"

expect_one_cable() {
  expect_within 5 0 "$1"
  expect_listed '1 of 1 wish connected, with 1 cable and 0 adapters'
  expect_listed '1  HDMI/digital  8 m, take 10 m  Player [HDMI]  -> Screen [HDMI]'
}

cat > couplers <<'END'
cable HDMI/digital: picture+sound, 15 m
cable RJ45/HDBaseT: picture+sound, 70 m
stock HDMI/digital: 20 x 0.5 m, 20 x 1 m, 20 x 2 m, 20 x 3 m, 20 x 5 m, 10 x 10 m
stock RJ45/HDBaseT: 20 x 1 m, 20 x 2 m, 20 x 5 m, 20 x 10 m, 10 x 20 m, 3 x 50 m
distance Booth -- Hall: 8 m
distance Booth -- Garden: 90 m
device Player: Booth
  out: HDMI/digital
device Screen: Hall
  in: HDMI/digital
adapter Sender: 3
  in: HDMI/digital
  out: RJ45/HDBaseT
adapter Receiver: 3
  in: RJ45/HDBaseT
  out: HDMI/digital
adapter Repeater: 4
  in: HDMI/digital
  out: HDMI/digital
adapter HDMI coupler: 10, passive
  in: HDMI/digital
  out: HDMI/digital
adapter RJ45 coupler: 50, passive
  in: RJ45/HDBaseT
  out: RJ45/HDBaseT
wish Player -> Screen: picture
END
expect_one_cable couplers

cat > dozens <<'END'
cable HDMI/digital: picture+sound, 15 m
cable DVI/digital: picture, 5 m
cable BNC/SDI: picture+sound, 100 m
stock HDMI/digital: 10 x 1 m, 10 x 2 m, 10 x 3 m, 10 x 5 m, 10 x 10 m
stock DVI/digital: 10 x 1 m, 10 x 2 m, 10 x 3 m, 10 x 5 m
stock BNC/SDI: 10 x 1 m, 10 x 5 m, 10 x 10 m, 10 x 25 m, 10 x 50 m
distance Booth -- Hall: 8 m
distance Booth -- Garden: 150 m
device Player: Booth
  out: HDMI/digital
device Screen: Hall
  in: HDMI/digital
adapter Repeater: 12
  in: HDMI/digital
  out: HDMI/digital
adapter HDMI to SDI: 12
  in: HDMI/digital
  out: BNC/SDI
adapter SDI to HDMI: 12
  in: BNC/SDI
  out: HDMI/digital
adapter HDMI coupler: 12, passive
  in: HDMI/digital
  out: HDMI/digital
adapter BNC barrel: 12, passive
  in: BNC/SDI
  out: BNC/SDI
adapter HDMI to DVI: 12, passive
  in: HDMI/digital
  out: DVI/digital
adapter DVI to HDMI: 12, passive
  in: DVI/digital
  out: HDMI/digital
wish Player -> Screen: picture
END
expect_one_cable dozens

sed -E 's/^(adapter .*): [0-9]+/\1: 99/' "$pavilion_file" > pavilion
for kind in HDMI/digital RJ45/HDBaseT VGA/analog RCA/line XLR/balanced; do
  echo "stock $kind: $(printf '20 x %s m, ' 0.5 1 1.5 2 3 5 7.5 10 15 20 25 30)20 x 50 m"
done >> pavilion
expect_within 15 0 pavilion
expect_listed '9 of 9 wishes connected'
