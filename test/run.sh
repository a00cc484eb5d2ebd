#!/bin/sh
# Tests the output and exit codes of the built program, $PROGRAM. It runs in an empty folder.
set -eu

# Runs a command, saves what it prints in the files out and err, and checks its exit code.
expect_exit() {
  expected_code=$1
  shift
  code=0
  "$@" > out 2> err || code=$?
  if [ "$code" != "$expected_code" ]; then
    echo "$*: expected exit code $expected_code, but got $code: $(cat err)"
    exit 1
  fi
}

expect_text() {
  grep -qF -- "$2" "$1" || { echo "expected '$2' in $1, but got: $(cat "$1")"; exit 1; }
}

cat > in <<END
station,end,hours,amount
Oban,2027-01-08T06:00:00Z,6,10
Oban,2027-01-08T12:00:00Z,12,35
END
expect_exit 0 "$PROGRAM" in --period 6h
expect_text out 'Oban,2027-01-08T06:00:00Z,2027-01-08T12:00:00Z,exact,25,25,25,'

cp out expected
expect_exit 0 "$PROGRAM" -p 6h -o feed.csv --conflicts conflicts.csv in
diff expected feed.csv

ln -s in link
expect_exit 2 "$PROGRAM" in -p 6h --out link
expect_text err 'would overwrite the input'

expect_exit 2 "$PROGRAM" -p 6h --out in < in
expect_text err '--out would overwrite the input'

# expect_exit sends standard output to the file out.
expect_exit 2 "$PROGRAM" in -p 6h --conflicts out
expect_text err 'standard output and --conflicts are the same file'

ln -s new link-to-new
expect_exit 2 "$PROGRAM" in -p 6h --out link-to-new --conflicts new
expect_text err '--out and --conflicts are the same file'

# Pipes that have names, as a shell's <(command) and >(command) do, aren't the same as any file.
cat in | expect_exit 0 "$PROGRAM" /dev/fd/3 -p 6h 3<&0
diff expected out
cat in | "$PROGRAM" /dev/fd/3 -p 6h --out /dev/fd/4 --conflicts groups 3<&0 4>&1 | diff expected -

# The list of stations can come from a pipe, and no route leads an output to it.
printf 'station\nOban\n' > list
cat list | expect_exit 0 "$PROGRAM" in -p 6h --rounded-stations /dev/fd/3 3<&0
expect_text out 'Oban,2027-01-08T06:00:00Z,2027-01-08T12:00:00Z,range,,24,26,'

printf 'station\nWick\n' > other-list
expect_exit 0 "$PROGRAM" in -p 6h --rounded-stations list --rounded-stations other-list
expect_text out 'Oban,2027-01-08T06:00:00Z,2027-01-08T12:00:00Z,range,,24,26,'

cp list list-before
ln -s list link-to-list
ln list same-list
for option in --out --conflicts; do
  for name in list link-to-list same-list; do
    expect_exit 2 "$PROGRAM" in -p 6h --rounded-stations link-to-list $option $name
    expect_text err "$option would overwrite the list"
    expect_exit 2 "$PROGRAM" in -p 6h --rounded-stations /dev/stdin $option $name < list
    expect_text err "$option would overwrite the list"
    expect_exit 2 "$PROGRAM" in -p 6h --rounded-stations list --rounded-stations other-list \
      $option $name
    expect_text err "$option would overwrite the list"
  done
done
for output in '' '--out /dev/stdout' '--out feed.csv --conflicts /dev/stdout'; do
  expect_exit 2 sh -c '"$PROGRAM" in -p 6h --rounded-stations list $1 >> same-list' sh "$output"
  expect_text err 'would overwrite the list'
done
diff list-before list

mkdir folder
expect_exit 2 "$PROGRAM" in -p 6h --rounded-stations folder
expect_text err folder

echo 'Oban,2027-01-08T12:00:00Z,1,90' >> in
expect_exit 1 "$PROGRAM" -p 6h --conflicts conflicts.csv < in
expect_text conflicts.csv 'Oban,1,2027-01-08T12:00:00Z,1,90,4'

expect_exit 2 "$PROGRAM" missing --period 6h
expect_text err 'no such file or folder'

expect_exit 0 "$PROGRAM" --help
expect_text out usage
