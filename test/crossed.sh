#!/bin/sh
# Checks one table that crosses 14 yes-or-no questions, which should take a few seconds.
set -eu

{
  echo 'protect infants where age: 0 table answers'
  seq 14 | sed 's/.*/by c&/'
  seq 14 | sed 's/.*/category c&: yes, no/'
} > crossed.plan

timeout 60 "$PROGRAM" crossed.plan > report
grep -qx 'Checked 1 table, with 16,384 cells published and 0 withheld.' report
grep -qx 'Safe: 0 of 1 protected group revealed.' report
