#!/bin/sh
# An empty list of invitations stops the server, before it opens its data. A scene can't test that,
# since it unsets a variable that's given no value.
message=$(INVITATIONS= timeout 20 "$PROGRAM" 2>&1)
status=$?
echo "$message"
[ "$status" = 2 ] && [ ! -e data ] && echo "$message" | grep -q INVITATIONS
