#!/bin/sh
# The README's library hands the package's own answers to a phone app.
. test/support/project.sh
new_project package empty --name game

readme_example 'In a phone app' > game.stet

for language in kotlin swift js python; do
  stet release game.stet --lib $language -o dist/$language
done

# Python stands in for the phones, whose compilers the tests don't need. It gets the same records.
python3 -m zipfile -e dist/python/*.whl wheel
PYTHONPATH=wheel python3 - <<'END'
from stet_game import Berry, Cell, DrawingError, Effect, Game, Hint, NoRoom, Push, PushError

def game():
    return Game("R R G Y\nB")

def berry(color, row, column):
    return Berry(Cell(row, column), ord(color))

def is_refused(call, failure):
    try:
        call()
    except failure:
        return True

assert game().hint(ord("R")) == Hint(
    angle=1_00, margin=6_49, landing=Cell(1, 1), matched_count=3, dropped_count=1
)

preview = game().preview(-75_00)
assert preview.angle == -75_00 and preview.landing == Cell(1, 1)
assert [round(point.x, 3) for point in preview.path] == [2, 0.5, 3.5, 0.5, 3.5, 1.737]
assert game().landing(-75_00) == Cell(1, 1)

outcome = game().play(-75_00, ord("R"))
assert outcome.landing == Cell(1, 1)
assert outcome.effects == [Effect.bounced(point) for point in preview.path[1:5]] + [
    Effect.stuck(berry("R", 1, 1)),
    Effect.matched(berry("R", 1, 1)),
    Effect.matched(berry("R", 0, 1)),
    Effect.matched(berry("R", 0, 0)),
    Effect.dropped(berry("B", 1, 0)),
]

assert game().push([[ord("G")]]) == Push(added=[berry("G", 0, 0)], dropped=[])

assert is_refused(lambda: Game("?"), DrawingError)
assert is_refused(lambda: game().push([[]] * 4), PushError)
assert is_refused(lambda: Game("R R R R\nR R R\n" * 2 + "R R R R").play(0, ord("G")), NoRoom)
END
