# Playback that changes quality

A TCP media server that picks the quality of each segment of a lesson as it goes.

    stet build
    tmp/main --listen 127.0.0.1:9000 --catalog lessons.json

Send it `list` to see the lessons.
