#!/bin/sh
# Runs each command on large logs of awkward shapes, and checks the answers. USES sets their size.
set -eu
uses=${USES:-200000}

# Writes a log in which use n is triggered by the expression that an earlier use produced.
generate() {
  awk -v shape="$1" -v uses="$uses" 'BEGIN {
    print "[mk-app] #1 body\n[mk-quant] #2 A 1 #1\n[mk-quant] #3 B 1 #1\n[mk-app] #10 f #1"
    print "[attach-enode] #10 0"
    for (n = 0; n < uses; n++) {
      rule = 2; made = 11 + n; from = made - 1; arguments = " #" from
      if (shape == "doubling") arguments = arguments arguments
      if (shape == "blip" && n == uses / 2) rule = 3
      if (shape == "long-pattern" && n % (uses / 10) == 0) rule = 3
      if (shape == "bushy") { rule = 2 + n % 2; from = 10 + int(n / 2); arguments = " #" from " #" rule }
      if (shape == "flat") { print "[mk-app] #4 c" n; arguments = " #4" }
      if (shape == "deep") print "[push] " n "\n[assign] #" from " decision axiom"
      if (shape == "retreats") {
        made = 11 + n % 10; from = made - 1; arguments = " #" from
        if (n % 10 == 0) print (n ? "[conflict] #1\n[pop] 1 1\n" : "") "[push] 0"
      }
      if (shape ~ /^many-/) {
        rule = 5; print "[mk-var] #6 0\n[mk-quant] #5 " shape n " 1 #6"
      }
      second = ""
      if (shape == "two-triggers") { rule = 2 + n % 2; second = " #" (n < 50 ? 10 : from - 50) }
      if (shape ~ /^steady-/) {
        if (n % substr(shape, 8) == 0) rule = 3
        print "[mk-app] #4 c" n "\n[attach-enode] #4 0"; second = " #4"
      }
      print "[new-match] 0x" n " #" rule " #1 #" from " ; #" from second
      print "[mk-app] #" made " f" arguments
      print "[instance] 0x" n " ; 1\n[attach-enode] #" made " 1\n[end-of-instance]"
    }
  }' > trace
}

# Writes a log in which three rules take turns, and each use is triggered by all that the last one
# produced. Those differ in size, so every way through them has to be tried.
generate_wide() {
  awk -v width="$1" -v uses="$uses" 'BEGIN {
    print "[mk-app] #1 a\n[mk-quant] #2 A 1 #1\n[mk-quant] #3 B 1 #1\n[mk-quant] #4 C 1 #1"
    for (n = -1; n < uses; n++) {
      if (n >= 0) print "[new-match] 0x" n " #" 2 + n % 3 " #1 #1 ;" made "\n[instance] 0x" n " ; 1"
      made = ""
      for (at = 0; at < width; at++) {
        print "[mk-app] #1 g #1\n[mk-app] #" 10 + at " f #1"
        print "[attach-enode] #" 10 + at " 1"
        made = made " #" 10 + at
      }
      if (n >= 0) print "[end-of-instance]"
    }
  }' > trace
}

check() {
  shape=$1 expected_code=$2 expected_text=$3
  case $shape in
    wide-*) generate_wide "${shape#wide-}" ;;
    *) generate "$shape" ;;
  esac
  start=$(date +%s)
  code=0
  "$PROGRAM" report trace > out || code=$?
  if [ "$code" != "$expected_code" ] || ! tr -d , < out | grep -qF -- "$expected_text"; then
    echo "$shape: expected exit code $expected_code and '$expected_text', but got $code:"
    head -c 2000 out
    exit 1
  fi

  charged=$("$PROGRAM" branches trace | awk 'NR > 1 { total += $4 } END { print total }')
  [ "$charged" = "$uses" ] || { echo "$shape: $charged of $uses uses are charged"; exit 1; }

  "$PROGRAM" ancestry trace "$(awk '/^.instance/ { last = NR } END { print last }' trace)" > out
  echo "$shape: three commands on $uses uses took $(($(date +%s) - start)) s"
}

# Reports on the later half of a log whose uses are all runaway.
check_later_half() {
  generate "$1"
  half=$((uses / 2))
  line=$(awk -v half="$half" '/^.instance/ && n++ == half { print NR }' trace)
  code=0
  "$PROGRAM" report --from "$line" - < trace > out || code=$?
  [ "$code" = 1 ] || { echo "$1: --from $line exited with $code"; exit 1; }
  tr -d , < out | grep -qF "From line $line: $half earlier rule uses left out."
  tr -d , < out | grep -qF "behind $((uses - half)) of $((uses - half)) rule uses (100%)"
}

# Compares a log of the first shape with one of the second. Runs of spaces in the output count as one.
check_comparison() {
  shapes="$1 and $2" expected_code=$3 expected_text=$4
  generate "$1"
  mv trace before
  generate "$2"
  start=$(date +%s)
  code=0
  "$PROGRAM" compare before trace > out || code=$?
  if [ "$code" != "$expected_code" ] || ! tr -d , < out | tr -s ' ' | grep -qF -- "$expected_text"; then
    echo "$shapes: expected exit code $expected_code and '$expected_text', but got $code:"
    head -c 2000 out
    exit 1
  fi

  echo "$shapes: comparing $uses uses of each took $(($(date +%s) - start)) s"
}

check deep 1 "Found 1 runaway episode behind $uses of $uses "
check doubling 1 "Found 1 runaway episode behind $uses of $uses "
check blip 1 "Found 1 runaway episode behind $uses of $uses "
check long-pattern 1 "Found 1 runaway episode behind $uses of $uses "
check two-triggers 1 "Found 1 runaway episode behind $uses of $uses "
check bushy 1 "Found 6 runaway episodes"
check retreats 1 "$((uses - 10)) discarded $((uses - 10)) repeating"
check flat 0 "No runaway episodes"
check wide-2 1 "Found 1 runaway episode behind $uses of $uses "

check_later_half deep
check_later_half retreats

check_comparison two-triggers two-triggers 0 " $uses $uses 0 old A B"
check_comparison flat blip 1 " $((uses / 2)) $((uses / 2 * 5 + 8)) B new rule"
check_comparison many-old many-new 0 "Rule uses: $uses → $uses"
[ "$(wc -l < out)" -eq 3 ] || { echo "renamed rules have lost their partners"; exit 1; }

uses=$((uses / 4))
check steady-1 1 "Found 1 runaway episode behind $uses of $uses "
check steady-64 1 "Found 1 runaway episode behind $uses of $uses "

uses=10000
check wide-10 1 "Found 1 runaway episode behind $uses of $uses "
