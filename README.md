# Replayable workflow histories
A TCP server that stores the history of each long-running process. SPEC.md says what it's for.

    stet build
    tmp/main --listen 127.0.0.1:7233 --data data
