# Mail Sender Blocklist

A DNS blocklist server (RFC 5782) on UDP. So far it lists only the standard test address, 127.0.0.2.

    stet build
    tmp/main --listen 127.0.0.1:5353 --zone bl.example.org
