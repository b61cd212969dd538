#!/bin/sh
# Times batches whose guesses are wrong for each of many rules.
exec bench/run.sh wrong_guesses fixed
