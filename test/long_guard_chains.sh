#!/bin/sh
# Times plans and evaluations over long chains of guards.
exec bench/run.sh long_guard_chains
