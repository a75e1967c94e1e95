import ./test_helpers/graphs { graph }

test "the floor is marked where each cycle ends" {
  samples = graph([1, 5, 2, 6, 3, 8, 4, 10])
  cycles = [Cycle { start: 2, peak: 3, end: 4 }, Cycle { start: 4, peak: 5, end: 6 }]
  expect draw(samples, cycles).lines() == [
    "   10.0 MiB │       ░",
    "            │",
    "            │     ░",
    "            │",
    "            │   ░",
    "            │ ░",
    "            │      ●",
    "            │    ●",
    "            │  ░",
    "    1.0 MiB │░",
    "            └────────",
    "             ░ held  ● floor  over 1m 10s",
  ]
}

test "there's nothing to draw if memory never changed" { expect draw(graph([5, 5]), []) == "" }
