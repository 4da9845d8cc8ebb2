# Replies Arrive First

A shared post office where answers are delivered before their letters exist. It's a TCP server, and
players reach it with any line-by-line client.

    stet build
    tmp/main --listen 127.0.0.1:7070 --data data

Then run `nc 127.0.0.1 7070`, and type `help`.
