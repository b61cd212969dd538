#!/bin/sh
# The web page's test, with no table. Sampling is slow there, so the gate leaves this out. Run it
# from the project's top.
exec test/web_page.sh 0
