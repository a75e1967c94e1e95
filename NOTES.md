# Notes

## Open questions about the spec
- **How many complete cycles are required?** The spec gives no number. It's 12, and `--cycles` can
  set any number from 8 up. With fewer there's too little to fit a shape to and then check it against.
- **How slow can a leak be and still count?** No watch can show that growth is exactly zero, so there
  is a tolerance: 1 MiB an hour, or `--tolerance`.
- **What if a service has no cleanups at all?** Then it's never said to leak, however fast it grows,
  as the spec demands. The verdict stays "unsure".
- **Is a service one process?** It's taken to be. For a pool of workers, watch one worker.

## Rules that must always hold
1. Memory that moves to swap still counts as held, so swapping never looks like a cleanup.
2. A restart begins a new series. The fall across it is never taken for a cleanup.
3. No leak is declared from fewer than the required number of complete cycles, however steep the
   graph looks.
4. A sawtooth on a flat floor, a cache that has warmed up and a single step aren't called leaks.
5. We're never told "no leak" while the growth range still reaches above the tolerance.
6. If the tool is unsure, it says how much longer to watch.
7. Watching never changes the service, and never damages a recording or any other file.
