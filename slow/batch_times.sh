#!/bin/sh
# Times 400 drawn batches against separate calls, and allows them 1.75 times as long. README.md has
# two shapes that can be slower. Run it from the project's top, on an idle machine.
exec test/batch_times.sh drawn
