# For scripts that add the package to a new project, as a game would. A project proves less from a
# package's claims than the package itself does, so only they show what its users can count on.
set -eu

package=$PWD

# Moves to an empty folder that's removed when the script ends.
new_folder() {
  project=$(mktemp -d)
  trap 'rm -rf "$project"' EXIT
  cd "$project"
}

# Takes the arguments of `stet new`, and makes a project in such a folder.
new_project() {
  new_folder
  stet new . "$@"
  rm -f src/main.tests
  stet add "$package" games/bankshot
}

# Prints the block of code under one of the README's headings, in Stet unless a language is given.
readme_example() {
  sed -n "/^## $1\$/,/^## /p" "$package/README.md" | sed -n "/^\`\`\`${2:-stet}\$/,/^\`\`\`\$/p" | sed '1d; $d'
}

# Proves, releases and runs the game on standard input, with and without a promise to terminate.
# What it prints, which has to be the same both times, is left in printed.txt.
ship() {
  game=$(cat)
  rm -f printed.txt
  for promise in '' 'must terminate'; do
    printf '%s\n\n%s\n' "$promise" "$game" | tee src/main.stet
    stet prove
    stet release
    out/main > latest.txt
    [ ! -e printed.txt ] || diff printed.txt latest.txt
    mv latest.txt printed.txt
  done
}
