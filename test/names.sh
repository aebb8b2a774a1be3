#!/bin/sh
# Whatever a game can import, a phone app can be handed, and none of it leads inside a board or a
# launcher.
. test/support/project.sh
new_project package empty --name game

# Those two stay in the library, and every other type crosses as plain data, in both directions.
names=$(sed -n 's/^pub \(type\|data\|table\) \([A-Za-z]*\).*/\2/p' "$package/bankshot.stet")
{
  echo 'import games/bankshot'
  for name in $(echo "$names" | grep -vx 'Board\|Launcher'); do
    echo "export fn pass_$(echo "$name" | tr A-Z a-z)(take value: bankshot.$name) -> bankshot.$name {"
    echo '  value'
    echo '}'
  done
} > game.stet

for language in kotlin swift; do
  stet release game.stet --lib $language -o dist/$language
  grep 'pass_effect' dist/$language/stet_interface.txt

  # A # marks a handle, which the app couldn't read.
  if grep '#' dist/$language/stet_interface.txt; then exit 1; fi
done

# Takes an error's code, and a library that has to be refused with it.
expect_refusal() {
  echo "$2" | tee game.stet
  if stet check game.stet > errors.txt 2>&1; then exit 1; fi
  grep "error: $1:" errors.txt
}

for file in "$package"/src/*.stet; do
  expect_refusal unknown-module "import games/bankshot/src/$(basename "$file" .stet)"
done

with_board() { printf 'import games/bankshot { Board }\nfn f(edit board: Board) { %s }' "$1"; }
expect_refusal private-field "$(with_board 'board.colors.clear()')"
expect_refusal private-field "$(with_board 'board.occupied[0] = 1')"
expect_refusal not-public "$(with_board '_ = board.remove_all([])')"
expect_refusal private-field 'import games/bankshot { Launcher }
fn f(launcher: Launcher) { _ = launcher.flights }'
