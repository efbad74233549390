#!/bin/sh
# The demo prints what README.md says that it does.
set -e
folder=$(mktemp -d)
trap 'rm -rf "$folder"' EXIT
stet build demo/main.stet -o "$folder/demo"
"$folder/demo" > "$folder/printed"
diff - "$folder/printed" <<'END'
Printed 549 rows of 384 dots at 9600 baud.
unpacked        26,352 bytes  27.4 s
packed           4,898 bytes   5.1 s
checked, clean   5,023 bytes   5.2 s
checked, noisy   5,881 bytes   6.1 s
END
