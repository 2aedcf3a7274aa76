#!/bin/sh
# Plays a short game through the built program.
set -e

printf 'bump lark pip\nflock\nquit\n' | "$PROGRAM" > out
grep -q 'Lark bumps Pip' out
grep -q 'Lark .* red   5  yellow  73  blue  23' out
