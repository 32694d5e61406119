# Only the Surviving Layers

A TCP server that works out which files survive a container image's stacked layers, and sends only
the surviving bytes that a host lacks.
