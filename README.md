# Script shrinker

An HTTP service that shrinks a database crash script, by giving smaller candidates to outside test machines and keeping those that fail the same way.

    stet build && tmp/main    # serves http://127.0.0.1:8080, and saves in data/
