#!/bin/sh
# Times batches whose guesses are wrong, on rules that are drawn at random.
exec bench/run.sh wrong_guesses drawn
