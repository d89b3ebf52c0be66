# Mail Sender Blocklist

A DNS blocklist server (RFC 5782) on UDP. It lists the addresses that have enough recent complaints in a file.

    stet build
    tmp/main --listen 127.0.0.1:5353 --zone bl.example.org --records records.txt
