import ./player { play, walls }

test "a lamp holds still through a fade-out whose pictures are each held for three frames" {
  steps = [700, 600, 500, 400, 300, 200, 102].map(nits => (3, nits))
  shown = play(walls([(30, 800)] + steps + [(48, 0)]), each(0, 240))
  for each in shown { expect each.lamp() == 244_341 }
}
