# Notes Between Two Builds

A command that writes firmware release notes for one motherboard, from a build server and a ticket
server.
