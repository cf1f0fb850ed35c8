# Cycle Junction Number Guide
A TCP server that turns a cyclist's scribbled junction numbers into a real route.

    stet build
    tmp/main --listen 127.0.0.1:7000 --network sample-network.txt
