# Passport Counter Caller

A TCP server that tells passport clerks whom to call next.

    stet build
    tmp/main --listen 127.0.0.1:7000
