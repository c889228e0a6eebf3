# Cable distribution rules

An HTTP service, on Postgres, that sends an embassy's incoming cables to the right readers and nobody else.
