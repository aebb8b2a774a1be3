#!/bin/sh
# The README's first example runs as it's shown, from an empty folder, and prints what it says.
. test/support/project.sh
new_folder

eval "$(readme_example 'Start here' sh | sed 's|PATH/TO/BANKSHOT|"$package"|')"
readme_example 'Start here' > src/main.stet
stet run > printed.txt
readme_example 'Start here' text | diff - printed.txt
