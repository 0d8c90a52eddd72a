#!/bin/sh
# Builds the library for C, and runs the C programs against it. It runs in the package's folder.
set -eu

stet build --lib c sawyer.stet -o dist/c

compile() {
  cc -O2 -Wall -Wextra -Werror -iquote dist/c "hosts/c/$1.c" dist/c/sawyer_rt.c dist/c/sawyer_try.c \
    dist/c/libsawyer.a -pthread -o "dist/$1"
}

compile tests
dist/tests

compile machine
dist/machine > dist/machine.txt
diff hosts/c/machine.txt dist/machine.txt

compile load
dist/load
