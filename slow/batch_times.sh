#!/bin/sh
# Times 400 drawn batches against separate calls. Run it from the project's top, on an idle machine.
exec test/batch_times.sh drawn
