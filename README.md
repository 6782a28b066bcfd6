# Estimation Duel

A quiz server for a group of friends, who reach it with a plain line client such as `nc`.

    stet build
    HOST_KEY=open-sesame tmp/main --listen 127.0.0.1:9000
