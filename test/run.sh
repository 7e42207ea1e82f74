#!/bin/sh
# Runs the built program, $PROGRAM, on real hard links. It starts in an empty folder.
set -eu

expect_text() {
  grep -qF -- "$1" out || { echo "expected '$1', but got:"; cat out; exit 1; }
}

# Everything that a survey could change, apart from access times.
state() {
  ls -lRi --time-style=full-iso --time=ctime drive
}

mkdir -p drive/1/Austen
seq 5000 > drive/1/Austen/emma
cp -al drive/1 drive/2
"$PROGRAM" drive > out
expect_text 'No needless copies'

# Odd files: a name that isn't UTF-8 and has a newline, a pipe that would block a reader, a link
# out of the drive, and a hole that takes no space.
odd=$(printf 'caf\351\nnotes')
seq 100 > "drive/2/$odd"
mkfifo drive/2/pipe
ln -s / drive/2/root
truncate -s 50M drive/2/sparse
cp -a drive/2 drive/3
mv drive/3/Austen 'drive/3/Austen, Jane'
chmod 400 "drive/3/$odd"

state > before
"$PROGRAM" drive --copies > out
state | cmp - before
expect_text '1. ONE-TIME: Renamed folder'
expect_text 'Austen/ became Austen, Jane/'
expect_text '2. ONE-TIME: Changed modes'
expect_text "copy   $(($(stat -c %b drive/3/sparse) * 512)) 3/sparse"

# The shell lists this link to the newest snapshot first.
ln -s 3 drive/0-latest
"$PROGRAM" drive/*/ > out
expect_text '3 snapshots, from drive/1 to drive/3'

# A manuscript that takes many reads, and keeps its size through edits to its middle and its end.
mkdir -p long/1 long/2 long/3 long/4
seq 1000000 > long/1/novel
sed 's/^500000$/edited/' long/1/novel > long/2/novel
sed 's/^1000000$/the end/' long/2/novel > long/3/novel
cp long/3/novel long/4/novel
"$PROGRAM" long --copies > out
expect_text '3 copies  first copies'
expect_text '1 copy  needless'
expect_text ' 4/novel'

# The free space is found through a link to the latest snapshot too.
"$PROGRAM" drive/1 drive/0-latest --outlook > out
expect_text '   free   '

# A folder is named as it is on the disk, whatever its bytes.
mkdir -p "named/1/$odd" "named/2/$odd" named/2/-draft
seq 100 | tee "named/1/$odd/a" "named/2/$odd/a" > named/2/-draft/b
"$PROGRAM" named --only "$odd" > out
expect_text '2 copies  in all'
"$PROGRAM" named --only=-draft > out
expect_text '1 copy  in all'
