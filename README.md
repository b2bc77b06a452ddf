# Build Layer Order

A terminal outline of the steps that build a server's image.

    stet build
    tmp/main examples/web-server.plan
