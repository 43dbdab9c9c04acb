# Safe Hotel Statistics Tables

An HTTP service that compiles hotels' returns into tables that are safe to publish.
